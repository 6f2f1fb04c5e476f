#!/bin/sh
# The generated trials again, each with one of its copies cut short.
set -eu

sh test/generated_folders.sh 1 100 "" survives_a_cut_copy
