#!/bin/sh
# Lists two real folders with the command that the page suggests, and settles them with its script.
# The helpers come first. Each case is then a function, followed by the lines that run it.
set -eu
. test/helpers.sh

disks="$work/disks"
left="$disks/my laptop" right="$disks/drive" elsewhere="$disks/elsewhere"
expected="$disks/expected" script="$work/settle.sh"
november='2026-11-01 10:00Z' december='2026-12-01 10:00Z' march='2026-03-04 09:05:07'

# CASE [ARGUMENT...]. Each case has a shell of its own, and both sides begin with just k. The first
# command that fails ends the run, so the last name that's printed is the case that failed.
run() {
  echo "== $*"
  rm -rf "$disks" "$script"
  mkdir -p "$elsewhere"
  put_sized "$left/k" 1
  put_sized "$right/k" 1
  ("$@")
}

# FILE TEXT DATE
put() {
  [ -d "${1%/*}" ] || mkdir -p "${1%/*}"
  printf %s "$2" > "$1"
  touch -d "$3" "$1"
}

# FILE SIZE [DATE]
put_sized() { put "$1" "$(printf "%0$2d" "$2")" "${3:-$november}"; }

# FILE SIZE [DATE]
put_film() {
  head -c "$2" /dev/urandom > "$1"
  touch -d "${3:-$november}" "$1"
}

# Each text has its own length, so that sizes tell the files apart.
put_every_kind_of_difference() {
  put "$left/a" 1 "$march";                   put "$right/b" 1 "$march"
  put "$left/b" 22 "$march";                  put "$right/a" 22 "$march"
  put "$left/new/deep/one" 333 "$march";      put "$right/old/one" 333 "$march"
  put "$left/new/deep/two" 4444 "$march";     put "$right/old/two" 4444 "$march"
  put "$left/edited" 55555 "$march";          put "$right/edited" 666666 "$march"
  put "$left/was a folder" 7777777 "$march";  put "$right/was a folder/x" 88888888 "$march"
  put "$left/-rf it's \$HOME *" 999999999 "$march"
  put "$right/theirs/é" 0000000000 "$march"
}

# FOLDER [OPTION FOR FIND]
list() { (cd "$1" && TZ=UTC find ${2:-} . -type f -printf '%p\t%s\t%T+Z\n'); }

# FOLDER FORMAT
list_in_local_time() { (cd "$1" && find . -type f -printf "%p\t%s\t$2\n"); }

# LAPTOP'S LISTING, THE DRIVE'S LISTING, [CHOICE FOR EVERYTHING], [NAME TO LEAVE OUT]
# Laptop wins unless a choice is given, and the drive always wins theirs/.
write_script_for() {
  options="everything: ${3:-:wins(:left)}, list: \"${4:-}\""
  from_stet "script_for($(to_stet "$1"), $(to_stet "$2"), $options)" > "$script"
  [ -s "$script" ]
}

# [CHOICE FOR EVERYTHING], [NAME TO LEAVE OUT]
write_script() { write_script_for "$(list "$left")" "$(list "$right")" "$@"; }

settle() { sh "$script" "$left" "$right"; }

# COMMAND [ARGUMENT...]. What it complains of is kept in $work/complaint.
fails() {
  if "$@" 2> "$work/complaint"; then
    echo "This should have failed: $*"
    exit 1
  fi
}

# THE START OF THE COMPLAINT
stops_with() {
  fails settle
  grep -F "Stopped: $1" "$work/complaint"
}

# FOLDER. Prints everything in it, with each file's date and checksum.
contents() { (cd "$1" && find . -type f -printf '%T@ ' -exec cksum {} \; -o -print | sort); }

# LINK
stops_at_link() {
  before=$(contents "$disks")
  stops_with "$1 is a link"
  [ "$(contents "$disks")" = "$before" ]
}

# No file can grow past about a megabyte, as on a drive that fills up.
settle_without_room() (
  trap '' XFSZ
  ulimit -f 2000
  settle
)

# Settling

both_folders_end_up_as_chosen() {
  put_every_kind_of_difference
  write_script
  cp -a "$left" "$expected"
  cp -a "$right/theirs" "$expected"
  settle
  diff -r "$expected" "$left"
  diff -r "$expected" "$right"
}
run both_folders_end_up_as_chosen

# THE LAYOUT SIDE, AND ITS NAME FOR THE FOLDER
a_merge_leaves_the_latest_of_every_chapter_in_one_folder() {
  book="$expected/$2"
  for folder in "$left/chapters" "$right/drafts" "$book"; do
    put_sized "$folder/a.md" 10; put_sized "$folder/b.md" 20; put_sized "$folder/c.md" 30
  done
  put_sized "$left/chapters/d.md" 41 "$december"; put_sized "$right/drafts/d.md" 40
  put_sized "$left/chapters/e.md" 50;             put_sized "$right/drafts/e.md" 51 "$december"
  put_sized "$left/todo.txt" 5;                   put_sized "$right/drafts/f.md" 60 "$december"
  put_sized "$book/d.md" 41; put_sized "$book/e.md" 51; put_sized "$book/f.md" 60
  put_sized "$expected/todo.txt" 5; put_sized "$expected/k" 1
  write_script ":merge(:$1)"
  settle
  diff -r "$expected" "$left"
  diff -r "$expected" "$right"
}
run a_merge_leaves_the_latest_of_every_chapter_in_one_folder left chapters
run a_merge_leaves_the_latest_of_every_chapter_in_one_folder right drafts

a_copy_has_the_contents_date_and_mode_of_its_original() {
  put_sized "$left/run.sh" 10 "$december"; put_sized "$right/run.sh" 9; put_sized "$left/ro" 4
  chmod 755 "$left/run.sh"
  chmod 444 "$left/ro" "$right/run.sh"
  laptop=$(contents "$left")
  write_script ":merge(:left)"
  settle > "$work/output"
  [ "$(tail -n 1 "$work/output")" = Done. ]
  [ "$(contents "$right")" = "$laptop" ]
  [ "$(stat -c %a "$right/run.sh" "$right/ro" | xargs)" = "755 444" ]
}
run a_copy_has_the_contents_date_and_mode_of_its_original

# The folders that it's given

# [SECOND ARGUMENT]
anything_but_two_folders_stops_it() {
  put_sized "$left/run.sh" 10 "$december"; put_sized "$right/run.sh" 9; put_sized "$left/ro" 4
  ln -s "$left" "$disks/shortcut"
  write_script ":merge(:left)"
  before=$(contents "$disks")
  fails sh "$script" "$left" "$@"
  [ "$(cat "$work/complaint")" = \
    "Stopped: give the two folders, first the one on Laptop and then the one on Shared drive." ]
  [ "$(contents "$disks")" = "$before" ]
}
run anything_but_two_folders_stops_it
run anything_but_two_folders_stops_it "$left"
run anything_but_two_folders_stops_it "$disks/shortcut"
run anything_but_two_folders_stops_it "$disks/missing"

folders_in_the_wrong_order_stop_it_even_if_the_sizes_match() {
  put "$left/ledger" new 2026-05-05; put "$right/ledger" old "$march"
  write_script
  fails sh "$script" "$right" "$left"
  [ "$(cat "$left/ledger")" = new ]
}
run folders_in_the_wrong_order_stop_it_even_if_the_sizes_match

# Sizes and dates

# PATH ON THE DRIVE
a_file_saved_since_the_listing_stops_it_and_survives() {
  put_every_kind_of_difference
  write_script
  put "$right/$1" "written just now" "$march"
  fails settle
  [ "$(cat "$right/$1")" = "written just now" ]
}
run a_file_saved_since_the_listing_stops_it_and_survives edited
run a_file_saved_since_the_listing_stops_it_and_survives "was a folder/x"
run a_file_saved_since_the_listing_stops_it_and_survives "-rf it's \$HOME *"

# LAPTOP'S DATE FOR k, THE DRIVE'S DATE FOR n.txt, ITS REAL TIME THAT DAY, [THIS COMPUTER'S ZONE]
a_date_that_its_own_line_rules_out_stops_it() {
  if [ $# -eq 4 ]; then export TZ="$4"; fi
  put "$right/n.txt" 0123456789 "2026-11-01 $3"
  write_script_for "k 1 $1" "$(printf 'k 1 2026-11-01 10:00:00Z\nn.txt 10 %s' "$2")"
  stops_with "$right/n.txt isn't as it was listed"
  [ -f "$right/n.txt" ]
}
run a_date_that_its_own_line_rules_out_stops_it 2026-11-01 "2026-11-01 10:00:00Z" 17:00:00Z
for time in 17:00:00Z 00:00:30Z; do
  run a_date_that_its_own_line_rules_out_stops_it \
    "2026-11-01 10:00:00Z" "2026-11-01 00:00:00Z" $time
done

# It's 10:00 by this computer's clock, but a time that has a zone isn't taken for a local one.
run a_date_that_its_own_line_rules_out_stops_it \
  "2026-11-01 10:00:00Z" "2026-11-01 10:00:00Z" 17:00:00Z MST7

a_date_within_the_listed_minute_passes() {
  put "$right/n.txt" 0123456789 "2026-11-01 10:00:30Z"
  write_script_for "k 1 2026-11-01 10:00:00Z" \
    "$(printf 'k 1 2026-11-01 10:00:00Z\nn.txt 10 2026-11-01 10:00Z')"
  settle
  [ ! -e "$right/n.txt" ]
}
run a_date_within_the_listed_minute_passes

# FORMAT OF THE DATES
a_date_in_local_time_passes() {
  export TZ=JST-9
  put "$left/ledger" new '2026-05-05 03:04:05'; put "$right/ledger" old "$march"
  put "$right/n.txt" 0123456789 '2026-11-01 17:00:00Z'
  write_script_for "$(list_in_local_time "$left" "$1")" "$(list_in_local_time "$right" "$1")"
  settle
  [ "$(cat "$right/ledger")" = new ]
  [ ! -e "$right/n.txt" ]
}
run a_date_in_local_time_passes '%TF %TT'
run a_date_in_local_time_passes '%TF %TH:%TM'
run a_date_in_local_time_passes '%TF'

# Links

a_link_on_a_path_stops_it_but_a_given_folder_may_be_one() {
  put_sized "$left/a" 2; put_sized "$left/lib/a" 3
  ln -s "$elsewhere" "$right/lib"
  write_script
  stops_at_link "$right/lib"
  rm "$right/lib"
  ln -s "$right" "$disks/shortcut"
  sh "$script" "$left" "$disks/shortcut"
  diff -r "$left" "$right"
}
run a_link_on_a_path_stops_it_but_a_given_folder_may_be_one

a_link_that_would_move_onto_a_path_stops_it() {
  put_sized "$left/new/x" 2; put_sized "$right/old/x" 2; put_sized "$left/new/lib/a" 3
  ln -s "$elsewhere" "$right/old/lib"
  write_script
  stops_at_link "$right/old/lib"
}
run a_link_that_would_move_onto_a_path_stops_it

a_link_in_a_copied_folder_stops_it() {
  put_sized "$left/media/photos/a.jpg" 10; put_sized "$left/media/photos/b.jpg" 20
  mkdir "$right/media"
  ln -s "$elsewhere" "$right/media/photos"
  write_script
  stops_at_link "$right/media/photos"
}
run a_link_in_a_copied_folder_stops_it

a_link_in_a_deleted_folder_stops_it_only_if_the_listing_went_through_it() {
  put_sized "$left/photos/a.jpg" 10; put_sized "$right/photos/a.jpg" 10
  put_sized "$right/photos/.DS_Store" 6; put_sized "$right/old/n.txt" 5
  ln -s ../photos "$right/old/photos"
  write_script_for "$(list "$left" -L)" "$(list "$right" -L)" ":wins(:left)" .DS_Store
  stops_at_link "$right/old/photos"

  photos=$(contents "$right/photos")
  write_script ":wins(:left)" .DS_Store
  settle
  [ "$(ls -A "$right/old")" = photos ]
  [ "$(contents "$right/old/photos/")" = "$photos" ]
}
run a_link_in_a_deleted_folder_stops_it_only_if_the_listing_went_through_it

# Folders in a step's way

a_folder_of_empty_folders_is_removed() {
  put_sized "$left/a" 2; put_sized "$left/out" 3
  mkdir -p "$right/out/tmp"
  write_script
  settle
  diff -r "$left" "$right"
}
run a_folder_of_empty_folders_is_removed

a_folder_with_an_unlisted_file_stops_it() {
  put_sized "$left/a" 2; put_sized "$left/out" 3
  write_script
  put "$right/out/tmp/.unlisted" precious "$march"
  stops_with "$right/out is in the way"
  [ "$(cat "$right/out/tmp/.unlisted")" = precious ]
}
run a_folder_with_an_unlisted_file_stops_it

# Copies

# [SIZE OF THE DRIVE'S OLDER VERSION]
a_cut_copy_leaves_what_was_there_so_the_next_merge_copies_it_again() {
  put_film "$left/film.mov" 3000000 "$december"
  if [ $# -eq 1 ]; then put_film "$right/film.mov" "$1"; fi
  laptop=$(contents "$left") drive=$(contents "$right")
  write_script ":merge(:left)"
  fails settle_without_room
  [ "$(contents "$right")" = "$drive" ]
  write_script ":merge(:left)"
  settle
  [ "$(contents "$left")" = "$laptop" ]
  [ "$(contents "$right")" = "$laptop" ]
}
run a_cut_copy_leaves_what_was_there_so_the_next_merge_copies_it_again
run a_cut_copy_leaves_what_was_there_so_the_next_merge_copies_it_again 2000000

a_cut_copy_of_a_folder_leaves_only_whole_files() {
  put_sized "$left/v/a.txt" 10; put_film "$left/v/film.mov" 3000000; put_sized "$left/v/z.txt" 20
  write_script ":merge(:left)"
  fails settle_without_room
  [ "$(ls -A "$right/v")" = a.txt ]
  cmp "$left/v/a.txt" "$right/v/a.txt"
}
run a_cut_copy_of_a_folder_leaves_only_whole_files

# [SIZE OF THE DRIVE'S OLDER VERSION]
a_file_saved_during_a_copy_is_not_written_over() {
  put_sized "$left/a" 10 "$december"
  if [ $# -eq 1 ]; then put_sized "$right/a" "$1"; fi
  write_script

  # This cp saves a file at the copy's path, and then copies as usual.
  printf '#!/bin/sh\nprintf saved > "$SAVED"\nexec %s "$@"\n' "$(command -v cp)" > "$elsewhere/cp"
  chmod +x "$elsewhere/cp"
  export SAVED="$right/a" PATH="$elsewhere:$PATH"
  stops_with "$right/a is"
  [ "$(cat "$right/a")" = saved ]
  [ "$(ls -A "$right" | xargs)" = "a k" ]
}
run a_file_saved_during_a_copy_is_not_written_over
run a_file_saved_during_a_copy_is_not_written_over 20
