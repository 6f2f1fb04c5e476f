# Runs a check on the scripts of generated checklists, on real folders. Each trial has a folder of
# its own, which holds left/, right/ and settle.sh. What the final tree says that the two should
# become is in promised-left/ and promised-right/.
. test/helpers.sh

# CHECK SEED ROUNDS [NAME TO LEAVE OUT]. A round has three trials.
run_trials() {
  check=$1 seed=$2 rounds=$3 passed=0
  from_stet "trials($seed, $rounds, list: \"${4:-}\")" > "$work/trials.sh"
  . "$work/trials.sh"
  echo "$passed trials passed."
  [ "$passed" -eq $((3 * rounds)) ]
}

# `trials` in script.tests makes the folders, between its calls of these two.

# NUMBER, AND WHETHER CAPITALS ARE "ignored" OR "respected"
begin_trial() {
  trial=$1 capitals=$2
  mkdir "$work/$trial"
  cd "$work/$trial"
}

# THE SCRIPT'S TEXT
check_script() {
  printf %s "$1" > settle.sh
  if "$check"; then
    passed=$((passed + 1))
  else
    echo "Trial $trial of seed $seed failed, with this script:"
    cat settle.sh
    exit 1
  fi
}

# VARIANT... Sets $variant to the one whose turn it is. The trials go round six kinds: three ways
# with capitals, each run from its first step and from halfway. So that every kind meets every
# variant, the variant only changes after each six.
pick_variant() {
  shift $((trial / 6 % $#))
  variant=$1
}

# FOLDER. Prints each file's path within it, size and date.
files() { find "$1" -type f -printf '%P %s %T@\n' | sort; }
