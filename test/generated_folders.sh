#!/bin/sh
# Runs the scripts of generated checklists on real folders, which have to end up as the final tree
# says, with no empty folder left behind. On folders that aren't as they were listed, a script may
# stop, but mustn't lose work. `trials` in script.tests writes calls of these functions.
set -eu

seed=${1:-1} rounds=${2:-100} leave_out=${3:-} check=${4:-ends_as_promised}
work=$(mktemp -d)
trap 'rm -rf "$work"' EXIT

begin() {
  trial=$1 capitals=$2
  mkdir "$work/$trial"
  cd "$work/$trial"
}

put() {
  [ -d "${1%/*}" ] || mkdir -p "${1%/*}"
  printf %s "$2" > "$1"
  touch -d "$3" "$1"
}

# If the disks may ignore capitals, an emptied A/ is left beside a/, as they could be one folder.
is_as_promised() {
  if [ "$capitals" = ignored ]; then
    find "$1" -mindepth 1 -depth -type d | while IFS= read -r folder; do
      [ ! -d "promised-$folder" ] || continue
      if find "promised-$1" -type d | grep -qiFx "promised-$folder"; then rmdir "$folder"; fi
    done
  fi
  diff -r "promised-$1" "$1"
}

stamps() { find "$@" -type f -printf '%s %T@\n' | sort -u; }

# STAMPS FIRST SECOND. Whether or not the script stops, a file with each stamp has to be left.
survives() {
  sh settle.sh "$2" "$3" > /dev/null 2>&1 || true
  ! stamps "$2" "$3" | comm -23 "$1" - | sed "s/^/Lost from $1: /" | grep .
}

# Every file on one side has been saved again since the listing, and has kept its size. That was
# either just now, or only a second later.
spares_later_edits() {
  mkdir "edited-$1"
  cp -a left right "edited-$1"
  if [ $((trial / 6 % 2)) -eq 0 ]; then
    find "edited-$1/$1" -type f -exec touch {} +
  else
    find "edited-$1/$1" -type f -exec touch -r {} -d '1 second' {} \;
  fi
  stamps "edited-$1/$1" > later-edits
  survives later-edits "edited-$1/left" "edited-$1/right"
}

spares_winners_in_wrong_order() {
  mkdir swapped
  cp -a left right swapped
  stamps promised-left promised-right > winners
  survives winners swapped/right swapped/left
}

picture() { find "$@" -printf '%p %y %s %T@\n' | sort; }

# Whatever links there are, nothing outside may change. A script that stops has to name a link and
# have changed nothing, unless a folder that holds one is in its way.
stays_inside() {
  picture odd/outside > outside
  picture odd > everything
  if ! sh settle.sh odd/left odd/right > /dev/null 2> complaint; then
    link=$(sed -n 's/^Stopped: \(.*\) is a link.*/\1/p' complaint)
    obstacle=$(sed -n 's/^Stopped: \(.*\) is in the way\.$/\1/p' complaint)
    { [ -L "$link" ] && picture odd | diff everything -; } ||
      [ -n "$(find "$obstacle" -mindepth 1 -type l)" ] || return 1
  fi
  picture odd/outside | diff outside -
}

# One file or folder is really somewhere else.
with_a_listed_link() {
  find odd/left odd/right -mindepth 1 | sort > entries
  [ -s entries ] || return 0
  entry=$(sed -n "$((trial % $(wc -l < entries) + 1))p" entries)
  mv "$entry" odd/outside/entry && ln -s "$PWD/odd/outside/entry" "$entry" && stays_inside
}

# Each free name in a folder that's about to move or go is a link.
with_unlisted_links() {
  find promised-left promised-right -mindepth 1 -printf '%f\n' | sort -u > names
  find left right -type d | while IFS= read -r folder; do
    [ ! -d "promised-$folder" ] || continue
    while IFS= read -r name; do
      [ -e "$folder/$name" ] || ln -s "$PWD/odd/outside" "odd/$folder/$name"
    done < names
  done
  stays_inside
}

files() { find "$1" -type f -printf '%P %s %T@\n' | sort; }

# There are empty folders in every folder, and at each free name that's wanted.
with_empty_folders() {
  { find left right; find promised-left promised-right | sed 's/^promised-//'; } |
    sed 's|.*|odd/&/.empty/too|' | tr '\n' '\0' | xargs -0 mkdir -p 2> /dev/null
  sh settle.sh odd/left odd/right > /dev/null 2>&1 &&
    [ "$(files odd/left)" = "$(files promised-left)" ] &&
    [ "$(files odd/right)" = "$(files promised-right)" ]
}

# There are six kinds of trial, and each meets these in turn.
copes_with_what_listings_omit() {
  mkdir -p odd/outside
  cp -a left right odd
  case $((trial / 6 % 3)) in
    0) with_a_listed_link ;;
    1) with_unlisted_links ;;
    2) with_empty_folders ;;
  esac
}

ends_as_promised() {
  spares_later_edits left && spares_later_edits right && spares_winners_in_wrong_order &&
    copes_with_what_listings_omit &&
    sh settle.sh left right > /dev/null && is_as_promised left && is_as_promised right
}

# This cp gets through one byte of the file whose turn it is, and then fails or sends a signal.
mkdir "$work/faulty"
cat > "$work/faulty/cp" <<'END'
#!/bin/sh
echo >> copies
[ "$(wc -l < copies)" -eq "$TURN" ] || exec "$REAL_CP" "$@"
shift $(($# - 2))
head -c 1 "$1" > "$2"
[ "$FAULT" = fails ] || kill -s "$FAULT" "$PPID"
exit 1
END
chmod +x "$work/faulty/cp"

# Whichever copy is cut short, and however, every file is as it was just before that copy began.
# Only a script that's killed outright may leave anything more, and not under a listed name.
survives_a_cut_copy() {
  grep -nE '^(copy|replace) ' settle.sh | cut -d: -f1 > copy-lines
  [ -s copy-lines ] || return 0
  turn=$((trial % $(wc -l < copy-lines) + 1))
  fault=$(echo fails INT TERM HUP KILL | cut -d' ' -f$((trial / 6 % 5 + 1)))
  mkdir cut uncut
  cp -a left right cut
  cp -a left right uncut

  # A copy begins with the check of its source.
  line=$(head -n "$(sed -n "${turn}p" copy-lines)" settle.sh | grep -n '^check ' | tail -n 1)
  head -n $((${line%%:*} - 1)) settle.sh > earlier.sh
  sh earlier.sh uncut/left uncut/right > /dev/null 2>&1 || return 1

  if TURN=$turn FAULT=$fault REAL_CP=$(command -v cp) PATH="$work/faulty:$PATH" \
    sh settle.sh cut/left cut/right; then return 1; fi > /dev/null 2>&1
  if [ "$fault" = KILL ]; then find cut -name 'half-copied.??????' -delete; fi
  files uncut > before-the-copy
  files cut | diff before-the-copy -
}

settle() {
  printf %s "$1" > settle.sh
  if "$check"; then
    passed=$((passed + 1))
  else
    echo "Trial $trial of seed $seed failed, with this script:"
    cat settle.sh
    exit 1
  fi
}

# The text comes back in hex, which needs no quoting.
stet eval site/src/rules/script.stet -v "codec.hex(trials($seed, $rounds, list: \"$leave_out\").bytes)" |
  sed -n 's/.*=> "\([0-9a-f]*\)"$/\1/p' | tr a-f A-F | basenc --base16 -d > "$work/trials.sh"

passed=0
. "$work/trials.sh"
echo "$passed trials passed."
[ "$passed" -eq $((3 * rounds)) ]
