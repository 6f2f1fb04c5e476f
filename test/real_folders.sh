#!/bin/sh
# Lists two real folders with the command that the page suggests, and settles them with its script.
set -eu

work=$(mktemp -d)
trap 'rm -rf "$work"' EXIT
left="$work/my laptop" right="$work/drive"

# FILE TEXT [DATE]
put() {
  mkdir -p "${1%/*}"
  printf %s "$2" > "$1"
  touch -d "${3:-2026-03-04 09:05:07}" "$1"
}

# Each text has its own length, so that sizes tell the files apart.
make_folders() {
  rm -rf "$left" "$right"
  put "$left/a" 1;                        put "$right/b" 1
  put "$left/b" 22;                       put "$right/a" 22
  put "$left/new/deep/one" 333;           put "$right/old/one" 333
  put "$left/new/deep/two" 4444;          put "$right/old/two" 4444
  put "$left/edited" 55555;               put "$right/edited" 666666
  put "$left/was a folder" 7777777;       put "$right/was a folder/x" 88888888
  put "$left/-rf it's \$HOME *" 999999999
  put "$right/theirs/é" 0000000000
}

list() { (cd "$1" && TZ=UTC find . -type f -printf '%p\t%s\t%T+Z\n'); }

# The texts go to Stet and back in hex, which needs no quoting.
as_stet() { echo "(codec.from_hex(\"$(list "$1" | basenc --base16 -w0)\") else []).utf8_lossy()"; }

# [CHOICE FOR EVERYTHING] [NAME TO LEAVE OUT]
write_script() {
  options="everything: ${1:-:wins(:left)}, list: \"${2:-}\""
  stet eval site/src/rules/script.stet -v \
    "codec.hex(script_for($(as_stet "$left"), $(as_stet "$right"), $options).bytes)" |
    sed -n 's/.*=> "\([0-9a-f]*\)"$/\1/p' | tr a-f A-F | basenc --base16 -d > "$work/settle.sh"
}

stops_with() {
  if sh "$work/settle.sh" "$left" "$right" 2> "$work/complaint"; then
    echo "It finished, and didn't say that $1."
    exit 1
  fi
  grep -F "Stopped: $1" "$work/complaint"
}

make_folders
write_script
cp -a "$left" "$work/expected"
cp -a "$right/theirs" "$work/expected"
sh "$work/settle.sh" "$left" "$right"
diff -r "$work/expected" "$left"
diff -r "$work/expected" "$right"

# A file that has been saved since the listings were made stops the script, and survives.
for surprise in edited "was a folder/x" "-rf it's \$HOME *"; do
  make_folders
  put "$right/$surprise" "written just now"
  if sh "$work/settle.sh" "$left" "$right"; then exit 1; fi
  [ "$(cat "$right/$surprise")" = "written just now" ]
done

# Folders that are given in the wrong order stop it too, even if their versions have one size.
rm -rf "$left" "$right"
put "$left/ledger" new 2026-05-05; put "$right/ledger" old
write_script
if sh "$work/settle.sh" "$right" "$left"; then exit 1; fi
[ "$(cat "$left/ledger")" = new ]

# A link on a step's path stops it before it changes anything, but a given folder may be one.
rm -rf "$left" "$right"
put "$left/x" 1; put "$right/x" 1; put "$left/a" 22; put "$left/lib/a" 333
mkdir "$work/elsewhere"
ln -s "$work/elsewhere" "$right/lib"
write_script
stops_with "$right/lib is a link"
[ ! -e "$right/a" ]
[ -z "$(ls -A "$work/elsewhere")" ]
rm "$right/lib"
ln -s "$right" "$work/shortcut"
sh "$work/settle.sh" "$left" "$work/shortcut"
diff -r "$left" "$right"

# So does a link that would only be on a step's path once its folder has moved.
rm -rf "$left" "$right"
put "$left/new/x" 1; put "$right/old/x" 1; put "$left/new/lib/a" 333
ln -s "$work/elsewhere" "$right/old/lib"
write_script
stops_with "$right/old/lib is a link"
[ ! -e "$right/new" ]
[ -z "$(ls -A "$work/elsewhere")" ]

# A folder in a step's way is removed, unless it holds anything but empty folders.
make_empty_folder() {
  rm -rf "$left" "$right"
  put "$left/x" 1; put "$right/x" 1; put "$left/a" 22; put "$left/out" 333
  mkdir -p "$right/out/tmp"
}

make_empty_folder
write_script
sh "$work/settle.sh" "$left" "$right"
diff -r "$left" "$right"

make_empty_folder
put "$right/out/tmp/.unlisted" precious
stops_with "$right/out is in the way"
[ "$(cat "$right/out/tmp/.unlisted")" = precious ]

# A merge leaves the latest of every chapter in one folder, in either side's layout.
# FILE SIZE [MONTH]
put_sized() { put "$1" "$(printf "%0$2d" "$2")" "2026-${3:-11}-01 10:00Z"; }

for layout in left/chapters right/drafts; do
  rm -rf "$left" "$right" "$work/expected"
  book="$work/expected/${layout#*/}"
  for folder in "$left/chapters" "$right/drafts" "$book"; do
    put_sized "$folder/a.md" 10; put_sized "$folder/b.md" 20; put_sized "$folder/c.md" 30
  done
  put_sized "$left/chapters/d.md" 41 12; put_sized "$right/drafts/d.md" 40
  put_sized "$left/chapters/e.md" 50;    put_sized "$right/drafts/e.md" 51 12
  put_sized "$left/todo.txt" 5;          put_sized "$right/drafts/f.md" 60 12
  put_sized "$book/d.md" 41; put_sized "$book/e.md" 51; put_sized "$book/f.md" 60
  put_sized "$work/expected/todo.txt" 5
  write_script ":merge(:${layout%/*})"
  sh "$work/settle.sh" "$left" "$right"
  diff -r "$work/expected" "$left"
  diff -r "$work/expected" "$right"
done

# Both sides begin with just k.
begin() {
  rm -rf "$left" "$right"
  put_sized "$left/k" 1; put_sized "$right/k" 1
}

# FILE SIZE [MONTH]
put_film() {
  head -c "$2" /dev/urandom > "$1"
  touch -d "2026-${3:-11}-01 10:00Z" "$1"
}

# Everything in a folder, with each file's date and contents.
picture() { (cd "$1" && find . -type f -printf '%T@ ' -exec cksum {} \; -o -print | sort); }

# No file can grow past about a megabyte, as on a drive that fills up.
run_out_of_room() {
  if (trap '' XFSZ; ulimit -f 2000; sh "$work/settle.sh" "$left" "$right"); then exit 1; fi
}

# A copy that's cut short leaves nothing, or the older version, so the next merge copies it again.
for older in no yes; do
  begin
  put_film "$left/film.mov" 3000000 12
  if [ $older = yes ]; then put_film "$right/film.mov" 2000000; fi
  laptop=$(picture "$left") drive=$(picture "$right")
  write_script ":merge(:left)"
  run_out_of_room
  [ "$(picture "$right")" = "$drive" ]
  write_script ":merge(:left)"
  sh "$work/settle.sh" "$left" "$right"
  [ "$(picture "$left")" = "$laptop" ]
  [ "$(picture "$right")" = "$laptop" ]
done

# The same goes for a file in a folder that's copied in one step.
begin
put_sized "$left/v/a.txt" 10; put_film "$left/v/film.mov" 3000000; put_sized "$left/v/z.txt" 20
write_script ":merge(:left)"
run_out_of_room
[ "$(ls -A "$right/v")" = a.txt ]
cmp "$left/v/a.txt" "$right/v/a.txt"

# A file that's saved at a copy's path while the copy is under way isn't written over.
mkdir "$work/slow"
printf '#!/bin/sh\nprintf saved > "$SAVED"\nexec %s "$@"\n' "$(command -v cp)" > "$work/slow/cp"
chmod +x "$work/slow/cp"
for older in no yes; do
  begin
  put_sized "$left/a" 10 12
  if [ $older = yes ]; then put_sized "$right/a" 20; fi
  write_script
  (export SAVED="$right/a" PATH="$work/slow:$PATH"; stops_with "$right/a is")
  [ "$(cat "$right/a")" = saved ]
  [ "$(ls -A "$right" | xargs)" = "a k" ]
done

# LINK
stops_at_link() {
  before=$(picture "$work" | grep -v complaint)
  stops_with "$1 is a link"
  [ "$(picture "$work" | grep -v complaint)" = "$before" ]
}

# A link stops it from inside a folder that's copied in one step.
begin
put_sized "$left/media/photos/a.jpg" 10; put_sized "$left/media/photos/b.jpg" 20
mkdir "$right/media"
ln -s "$work/elsewhere" "$right/media/photos"
write_script
stops_at_link "$right/media/photos"

# So does one in a folder that's deleted in one step, but only if the listing went through it.
begin
put_sized "$left/photos/a.jpg" 10; put_sized "$right/photos/a.jpg" 10
put_sized "$right/photos/.DS_Store" 6; put_sized "$right/old/n.txt" 5
ln -s ../photos "$right/old/photos"
(
  list() { (cd "$1" && TZ=UTC find -L . -type f -printf '%p\t%s\t%T+Z\n'); }
  write_script ":wins(:left)" .DS_Store
)
stops_at_link "$right/old/photos"

photos=$(picture "$right/photos")
write_script ":wins(:left)" .DS_Store
sh "$work/settle.sh" "$left" "$right"
[ "$(ls -A "$right/old")" = photos ]
[ "$(picture "$right/old/photos/")" = "$photos" ]

# A file that's saved again on its day, with its size, is checked as exactly as its line says.
# LAPTOP'S DATE, THE DRIVE'S DATE, THE FILE'S TIME NOW
save_again() {
  begin
  put "$right/n.txt" 0123456789 "2026-11-01 $3"
  (
    laptop="k 1 $1" drive="k 1 2026-11-01 10:00:00Z\nn.txt 10 $2"
    list() { if [ "$1" = "$left" ]; then echo "$laptop"; else printf "$drive"; fi; }
    write_script
  )
}

spares() {
  save_again "$@"
  stops_with "$right/n.txt isn't as it was listed"
  [ -f "$right/n.txt" ]
}

spares 2026-11-01 "2026-11-01 10:00:00Z" 17:00:00Z
spares "2026-11-01 10:00:00Z" "2026-11-01 00:00:00Z" 17:00:00Z
spares "2026-11-01 10:00:00Z" "2026-11-01 00:00:00Z" 00:00:30Z
save_again "2026-11-01 10:00:00Z" "2026-11-01 10:00Z" 10:00:30Z
sh "$work/settle.sh" "$left" "$right"
[ ! -e "$right/n.txt" ]

# A time that has a zone isn't taken for this computer's own.
(export TZ=MST7; spares "2026-11-01 10:00:00Z" "2026-11-01 10:00:00Z" 17:00:00Z)

# A date that's in local time, or has no seconds or no time, doesn't stop it.
export TZ=JST-9
for format in '%TF %TT' '%TF %TH:%TM' '%TF'; do
  list() { (cd "$1" && find . -type f -printf "%p\t%s\t$format\n"); }
  put "$left/ledger" new '2026-05-05 03:04:05'; put "$right/ledger" old
  write_script
  sh "$work/settle.sh" "$left" "$right"
  [ "$(cat "$right/ledger")" = new ]
done
