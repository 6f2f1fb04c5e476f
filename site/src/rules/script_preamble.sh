#!/bin/sh
# Carries out a checklist from Two Folder Listings Settled. Read it, and then run it once.
# It stops if a file's size or date isn't as it was listed, or if a name that should be free isn't.
# It changes nothing if a step's path leads through a link.
# A copy only gets its name once it's whole. If this is killed outright, delete any file that it
# leaves with a name like half-copied.a1B2c3.
set -eu

half_copied=
trap '[ -z "$half_copied" ] || rm -f -- "$half_copied"' EXIT
trap 'exit 1' HUP INT QUIT PIPE TERM

stop() { printf 'Stopped: %s\n' "$1" >&2; exit 1; }

no_link() { [ ! -L "$1" ] || stop "$1 is a link, so nothing was changed."; }

# FILE DATE. A date that ends in Z is in UTC. Any other may also be in this computer's time zone.
has_date() {
  case $(date -u -r "$1" +%FT%T) in "${2%Z}"*) return 0; esac
  case $2 in *Z) return 1; esac
  case $(date -r "$1" +%FT%T) in "$2"*) return 0; esac
  return 1
}

# FILE SIZE DATE
check() {
  [ -f "$1" ] && [ $(($(wc -c < "$1"))) -eq "$2" ] && has_date "$1" "$3" ||
    stop "$1 isn't as it was listed, with $2 bytes and the date $3."
}

# Removes a folder that holds nothing but empty folders. With "./", find can't take it for an option.
remove_if_empty() {
  case $1 in /*) ;; *) set -- "./$1"; esac
  [ -n "$(find "$1" ! -type d)" ] || find "$1" -depth -type d -exec rmdir {} +
}

make_folder_for() { [ -d "${1%/*}" ] || mkdir -p -- "${1%/*}"; }

make_room() {
  if [ -d "$1" ]; then remove_if_empty "$1"; fi
  if [ -e "$1" ] || [ -L "$1" ]; then stop "$1 is in the way."; fi
  make_folder_for "$1"
}

# FROM TO
move() { make_room "$2"; mv -- "$1" "$2"; }

# FROM TO. The copy is made in TO's own folder, so that giving it its name is only a rename.
copy_beside() {
  make_folder_for "$2"
  half_copied=$(mktemp -- "${2%/*}/half-copied.XXXXXX") && cp -p -- "$1" "$half_copied" ||
    stop "$1 couldn't be copied, so $2 is as it was."
}

# FROM TO
copy() { copy_beside "$1" "$2"; move "$half_copied" "$2"; half_copied=; }

# FROM TO SIZE DATE. TO is checked twice, as it may be saved again during a long copy.
replace() {
  check "$2" "$3" "$4"
  copy_beside "$1" "$2"
  check "$2" "$3" "$4"
  mv -f -- "$half_copied" "$2"
  half_copied=
}

# FILE SIZE DATE
delete() { check "$@"; rm -f -- "$1"; }

# A folder stays if it holds anything that wasn't listed.
prune() { [ ! -d "$1" ] || rmdir -- "$1" || true; }
