#!/bin/sh
# Runs the scripts of generated checklists on real folders, each with one of its copies cut short.
set -eu
. test/trials.sh

# This cp gets through one byte of the file whose turn it is, and then fails or sends a signal.
mkdir "$work/faulty"
cat > "$work/faulty/cp" <<'END'
#!/bin/sh
echo >> copies
[ "$(wc -l < copies)" -eq "$TURN" ] || exec "$REAL_CP" "$@"
shift $(($# - 2))
head -c 1 "$1" > "$2"
[ "$FAULT" = fails ] || kill -s "$FAULT" "$PPID"
exit 1
END
chmod +x "$work/faulty/cp"

# Whichever copy is cut short, and however, every file is as it was just before that copy began.
# Only a script that's killed outright may leave anything more, and not under a listed name.
survives_a_cut_copy() {
  grep -nE '^(copy|replace) ' settle.sh | cut -d: -f1 > copy-lines
  [ -s copy-lines ] || return 0
  turn=$((trial % $(wc -l < copy-lines) + 1))
  pick_variant fails INT TERM HUP KILL
  fault=$variant
  mkdir cut uncut
  cp -a left right cut
  cp -a left right uncut

  # A copy begins with the check of its source.
  line=$(head -n "$(sed -n "${turn}p" copy-lines)" settle.sh | grep -n '^check ' | tail -n 1)
  head -n $((${line%%:*} - 1)) settle.sh > earlier.sh
  sh earlier.sh uncut/left uncut/right > /dev/null 2>&1 || return 1

  if TURN=$turn FAULT=$fault REAL_CP=$(command -v cp) PATH="$work/faulty:$PATH" \
    sh settle.sh cut/left cut/right; then return 1; fi > /dev/null 2>&1
  if [ "$fault" = KILL ]; then find cut -name 'half-copied.??????' -delete; fi
  files uncut > before-the-copy
  files cut | diff before-the-copy -
}

run_trials survives_a_cut_copy 1 100
