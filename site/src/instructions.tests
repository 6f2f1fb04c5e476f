// The proofs are about what the steps do. These tests are about what they say.
import crc
import ./by_hand { Gone, titles }
import ./rules/checklist
import ./rules/helpers
import ./rules/preview { Cause }
import ./rules/samples
import ./rules/sides { Side }
import ./saved_work

test "following the words leaves the final tree" (seed: u32) {
  set_time_limit(120s)
  for sample in samples.generate(seed, 5) {
    var disks = copy sample.disks
    _ = by_hand.follow(edit disks, as_text(sample.steps, titles))
    for side in Side.all { expect disks.at(side).files() == sample.promised(side) }
  }
}

fn cause_of(gone: Gone) -> Cause {
  winner = gone.replaced_by else return :deleted
  if winner.modified < gone.stamp.modified { :replaced_by_older } else { :replaced }
}

test "the words delete or replace just what she was told that she gives up" (seed: u32) {
  set_time_limit(120s)
  for sample in samples.generate(seed, 5) {
    var disks = copy sample.disks
    gone = by_hand.follow(edit disks, as_text(sample.steps, titles))
      .map(it => (it.side, it.stamp, cause_of(it)))
    told = preview.losses(sample.settled).map(it => (it.side, it.file.stamp, it.cause))
    for one in gone + told {
      expect gone.count(it => it == one) == told.count(it => it == one)
    }
  }
}

// An arrow between two right-to-left letters is laid out with them, but isn't turned round.
test "the arrow of a move reads from left to right, in any alphabet" {
  (before, after) =
    each(("ישן", "חדש"), ("قديم", "جديد"), ("ﺎ", "ﺐ"), ("𞤀", "𞤁"), ("a/ישן2", "3חדש"))
  files = helpers.folders("{after}=1", "{before}=1")
  all = checklist.write(files, helpers.settled(files, [("", helpers.left_wins)])) else []
  expect all.map(step => route(step)) == ["{before} \u{200e}→ {after}"]
}

// The page gave this sum before it could leave names out. Saved ticks rely on the same words.
test "with nothing left out, checklists are as they were" {
  set_time_limit(120s)
  texts = samples.generate(1, 200).map(sample => {
    whole = as_text(sample.steps, titles)
    text = if caution(sample.steps) is some(line) { whole.replace("{line}\n", "") } else { whole }
    expect saved_work.fingerprint(sample.steps, titles) == crc.crc32(0, text)
    text
  })

  expect crc.crc32(0, texts.join("")) == 3457094026
}

test "a step for a folder says what becomes of the left-out files in it" {
  (files, left_out) = helpers.leaving_out(
    ".git\n*.tmp",
    helpers.folders(
      "new/a=1 new/b=2 n/a=3 n/b=4 n/.git/c=7 n/.git/d=7 n/e.tmp=7",
      "old/a=1 old/b=2 old/.git/c=8 d/e=5 d/f=6 d/g.tmp=9",
    ),
  )

  settled = helpers.settled(files, [("", helpers.left_wins)], left_out: left_out)
  expect (checklist.write(files, settled) else []).flat_map(it => [command(it, titles), note(it)])
    == [
      "Rename a folder on Shared drive",
      "2 files, 3 B. It takes along 1 file left out by “.git”.",
      "Copy all but the left-out files in a folder from Laptop to Shared drive",
      "2 files, 7 B. Skip 3 files left out by “.git” or “*.tmp”.",
      "Delete all but the left-out files in a folder on Shared drive",
      "2 files, 11 B. Skip 1 file left out by “*.tmp”.",
    ]
}

// Some of these differ from other names only in capitals, or are names that the page makes up.
const parts: List<Text> = ["a", "b", "x", "X", "temp-1-a", "a (L)"]
const list = "x\ntemp-1-a\na (L)"

test "following the words spares every left-out file, and copies none" (seed: u32) {
  set_time_limit(120s)
  for sample in samples.generate(seed, 3, parts: parts, list: list)
      + samples.generate(seed, 3, list: "A") {
    var disks = copy sample.disks
    _ = by_hand.follow(edit disks, as_text(sample.steps, titles))
    for side in Side.all {
      after = disks.at(side).files()
      expect after == sample.outcome(side)
      expect after.size == sample.promised(side).size + sample.settled.left_out.at(side).size
    }
  }
}

test "the samples have each kind of step for a folder with left-out files" {
  set_time_limit(120s)
  all = samples.generate(1, 300, list: "A").flat_map(it => it.steps)
  verbs = all.filter(it => not it.load.left_out.is_empty()).map(it => it.verb)
  expect verbs.has(:move) and verbs.has(:park) and verbs.has(:add) and verbs.has(:delete)
}
