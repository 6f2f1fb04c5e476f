#!/bin/sh
# Carries out a checklist from Two Folder Listings Settled. Read it, and then run it once.
# It stops if a file doesn't have the size that was listed, or if a name that should be free isn't.
set -eu

stop() { printf 'Stopped: %s\n' "$1" >&2; exit 1; }

# FILE SIZE
check() { [ -f "$1" ] && [ $(($(wc -c < "$1"))) -eq "$2" ] || stop "$1 isn't as it was listed."; }

make_room() {
  if [ -e "$1" ] || [ -L "$1" ]; then stop "$1 is in the way."; fi
  mkdir -p -- "${1%/*}"
}

# FROM TO
move() { make_room "$2"; mv -- "$1" "$2"; }
copy() { make_room "$2"; cp -p -- "$1" "$2"; }

# FILE SIZE
delete() { check "$1" "$2"; rm -f -- "$1"; }

# A folder stays if it holds anything that wasn't listed.
prune() { [ ! -d "$1" ] || rmdir -- "$1" || true; }
