// Makes choices on generated listings, and then changes the listings under them.
import random
import ./helpers
import ./listing { Files }
import ./pairs { Pair }
import ./samples { Sample }
import ./settlement
import ./sides { Side, Sided }

const no_roots = Sided<Text> { left: "", right: "" }

// Some files go, are saved again, get another name or turn up on the other side.
fn relisted(edit rng: random.Rng, before: Sided<Files>) -> Sided<Files> {
  var files = copy before
  for side in Side.all {
    for path, stamp in before.at(side) {
      change = rng.below(20)
      if change <= 2 { files.at(side).swap_remove(path) }
      match change {
        1 => files.at(side)["{path}2"] = stamp
        2 | 3 => files.at(side.other())[path] = stamp
        4 => files.at(side)[path].size += 1
        5 => files.at(side)[path].modified += 1m
        else => {}
      }
    }
  }

  files
}

fn ticked_rows(sample: Sample) -> List<Pair> {
  sample.pairs.filter(pair => sample.choices.ruling(pair) is :own(_))
}

fn share_a_file(one: Pair, other: Pair) -> Bool {
  Side.all.any(side => one.file(side) is some(file) and other.file(side)?.path == file.path)
}

fn are_one_lone_row(one: Pair, other: Pair) -> Bool {
  one.paths().size == 1 and one.paths() == other.paths()
}

test "a file's choice decides the row that it was made on, and no other" (seed: u32) {
  set_time_limit(120s)
  var rng = random.new(seed)
  for sample in samples.generate(seed, 5) {
    after = helpers.compared(relisted(edit rng, sample.files))
    chosen = carry_over(sample.choices, Facing(after), no_roots)
    ticked = ticked_rows(sample)
    by_folders = Choices { ..sample.choices, on_files: Map() }
    for pair in after.pairs {
      decision = settlement.decision(pair, chosen)
      if ticked.first_where(it => it.left == pair.left and it.right == pair.right) is some(same) {
        expect decision == settlement.decision(same, sample.choices)
      } else if ticked.any(it => share_a_file(it, pair) or are_one_lone_row(it, pair)) {
        expect decision == none
      } else {
        expect decision == settlement.decision(pair, by_folders)
      }
    }

    expect carry_over(chosen, Facing(helpers.compared(sample.files)), no_roots) == sample.choices
  }
}
