#!/bin/sh
# Runs the scripts of generated checklists on real folders, which have to end up as the final tree
# says, with no empty folder left behind. On folders that aren't as they were listed, a script may
# stop, but mustn't lose work. It takes a seed, a number of rounds and a name to leave out.
set -eu
. test/trials.sh

# If the disks may ignore capitals, an emptied A/ is left beside a/, as they could be one folder.
is_as_promised() {
  if [ "$capitals" = ignored ]; then
    find "$1" -mindepth 1 -depth -type d | while IFS= read -r folder; do
      [ ! -d "promised-$folder" ] || continue
      if find "promised-$1" -type d | grep -qiFx "promised-$folder"; then rmdir "$folder"; fi
    done
  fi
  diff -r "promised-$1" "$1"
}

stamps() { find "$@" -type f -printf '%s %T@\n' | sort -u; }

# STAMPS FIRST SECOND. Whether or not the script stops, a file with each stamp has to be left.
survives() {
  sh settle.sh "$2" "$3" > /dev/null 2>&1 || true
  ! stamps "$2" "$3" | comm -23 "$1" - | sed "s/^/Lost from $1: /" | grep .
}

# Every file on one side has been saved again since the listing, and has kept its size. That was
# either just now, or only a second later.
spares_later_edits() {
  mkdir "edited-$1"
  cp -a left right "edited-$1"
  pick_variant just_now a_second_later
  if [ "$variant" = just_now ]; then
    find "edited-$1/$1" -type f -exec touch {} +
  else
    find "edited-$1/$1" -type f -exec touch -r {} -d '1 second' {} \;
  fi
  stamps "edited-$1/$1" > later-edits
  survives later-edits "edited-$1/left" "edited-$1/right"
}

spares_winners_in_wrong_order() {
  mkdir swapped
  cp -a left right swapped
  stamps promised-left promised-right > winners
  survives winners swapped/right swapped/left
}

# FOLDER. Prints everything in it, with its type, size and date.
inventory() { find "$@" -printf '%p %y %s %T@\n' | sort; }

# Whatever links there are, nothing outside may change. A script that stops has to name a link and
# have changed nothing, unless a folder that holds one is in its way.
stays_inside() {
  inventory odd/outside > outside
  inventory odd > everything
  if ! sh settle.sh odd/left odd/right > /dev/null 2> complaint; then
    link=$(sed -n 's/^Stopped: \(.*\) is a link.*/\1/p' complaint)
    obstacle=$(sed -n 's/^Stopped: \(.*\) is in the way\.$/\1/p' complaint)
    { [ -L "$link" ] && inventory odd | diff everything -; } ||
      [ -n "$(find "$obstacle" -mindepth 1 -type l)" ] || return 1
  fi
  inventory odd/outside | diff outside -
}

# One file or folder is really somewhere else.
with_a_listed_link() {
  find odd/left odd/right -mindepth 1 | sort > entries
  [ -s entries ] || return 0
  entry=$(sed -n "$((trial % $(wc -l < entries) + 1))p" entries)
  mv "$entry" odd/outside/entry && ln -s "$PWD/odd/outside/entry" "$entry" && stays_inside
}

# Each free name in a folder that's about to move or go is a link.
with_unlisted_links() {
  find promised-left promised-right -mindepth 1 -printf '%f\n' | sort -u > names
  find left right -type d | while IFS= read -r folder; do
    [ ! -d "promised-$folder" ] || continue
    while IFS= read -r name; do
      [ -e "$folder/$name" ] || ln -s "$PWD/odd/outside" "odd/$folder/$name"
    done < names
  done
  stays_inside
}

# There are empty folders in every folder, and at each free name that's wanted.
with_empty_folders() {
  { find left right; find promised-left promised-right | sed 's/^promised-//'; } |
    sed 's|.*|odd/&/.empty/too|' | tr '\n' '\0' | xargs -0 mkdir -p 2> /dev/null
  sh settle.sh odd/left odd/right > /dev/null 2>&1 &&
    [ "$(files odd/left)" = "$(files promised-left)" ] &&
    [ "$(files odd/right)" = "$(files promised-right)" ]
}

copes_with_what_listings_omit() {
  mkdir -p odd/outside
  cp -a left right odd
  pick_variant with_a_listed_link with_unlisted_links with_empty_folders
  "$variant"
}

ends_as_promised() {
  spares_later_edits left && spares_later_edits right && spares_winners_in_wrong_order &&
    copes_with_what_listings_omit &&
    sh settle.sh left right > /dev/null && is_as_promised left && is_as_promised right
}

run_trials ends_as_promised "${1:-1}" "${2:-100}" "${3:-}"
