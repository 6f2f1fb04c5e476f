#!/bin/sh
# The generated trials again, with a name left out that differs from another only in capitals. Each
# left-out file has to be where it was, or in its folder's new place, and on no other side.
set -eu

sh test/generated_folders.sh 2 40 -RF
