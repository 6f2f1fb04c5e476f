// What becomes of every file, given her choices.
import ./choices { Choice, Choices }
import ./names { Casing, Names }
import ./pairs { File, Pair }
import ./sides { Side, Sided }

// A file that both folders will have, at `path`. It takes the place of its twin on the other side.
pub data Kept { side: Side, file: File, twin: File?, path: Text }

pub data Dropped { side: Side, file: File }

// The untouched pairs are identical already, or have no choice yet.
pub data Settlement {
  casing: Casing,
  kept: List<Kept>,
  dropped: List<Dropped>,
  untouched: List<Pair>,
}

// Whether it had to give up its name to another file.
pub fn Kept.is_displaced(self) -> Bool { @path != @file.path }

pub fn Kept.needs_copy(self) -> Bool { @twin?.stamp != @file.stamp }

// `tags` go into the names of files that can't keep their own.
pub fn settle(pairs: [Pair], choices: Choices, casing: Casing, tags: Sided<Text>) -> Settlement {
  // Every file on a winning side is kept.
  claim every pair in pairs {
    every side: Side {
      if pair.file(side) is some(file) and decision(pair, choices) is some(choice) {
        choice == :wins(side.other()) or result.kept.any(it => it.side == side and it.file == file)
      }
    }
  }

  // A file is only dropped if the other side won, and doesn't have it.
  claim every dropped in result.dropped {
    any pair in pairs {
      winner = dropped.side.other()
      pair.file(dropped.side) == dropped.file
        and pair.file(winner) is none
        and decision(pair, choices) == :wins(winner)
    }
  }

  claim every pair in pairs {
    result.untouched.has(pair) == (decision(pair, choices) is none)
  }

  untouched = pairs.filter(pair => decision(pair, choices) is none)
  dropped = pairs.filter_map(pair => dropped_from(pair, decision(pair, choices)))
  var kept = pairs.flat_map(pair => kept_from(pair, decision(pair, choices)))
  give_free_names(edit kept, taken_names(untouched, casing), tags)
  Settlement { casing, kept, dropped, untouched }
}

fn decision(pair: Pair, choices: Choices) -> Choice? {
  if pair.is_identical() { none } else { choices.ruling(pair).choice() }
}

fn kept_from(pair: Pair, decision: Choice?) -> List<Kept> {
  match decision {
    none => []
    some(:wins(side)) => keep(pair, side, pair.file(side.other()))
    some(:both) => keep(pair, :left, none) + keep(pair, :right, none)
  }
}

fn keep(pair: Pair, side: Side, twin: File?) -> List<Kept> {
  file = pair.file(side) else return []
  [Kept { side, file, twin, path: file.path }]
}

fn dropped_from(pair: Pair, decision: Choice?) -> Dropped? {
  some(:wins(winner)) = decision else return none
  if pair.file(winner) is not none { return none }
  Dropped { side: winner.other(), file: try pair.file(winner.other()) }
}

fn taken_names(untouched: [Pair], casing: Casing) -> Names {
  var names = Names(casing, [])
  for pair in untouched {
    if pair.left is some(file) { names.add(file.path) }
    if pair.right is some(file) and not pair.is_identical() { names.add(file.path) }
  }

  names
}

// If several files want one name, a folder gets it before a file, and the newest file before the
// rest. Alternatives are made up last, so that they can't take a name that another file has.
fn give_free_names(edit kept: List<Kept>, take names: Names, tags: Sided<Text>) {
  claim kept.size == old kept.size
  claim every i, before in old kept { kept[i].side == before.side and kept[i].file == before.file }

  order = List.filled_by(kept.size, i => i).sorted_by(i => priority(kept[i].file))
  var displaced = List<Int>()
  for i in order {
    if names.is_free(kept[i].path) { names.add(kept[i].path) } else { displaced.push(i) }
  }

  for i in displaced {
    kept[i].path = names.alternative(kept[i].path, tags.at(kept[i].side))
    names.add(kept[i].path)
  }
}

fn priority(file: File) -> (Int, Int) { (-file.path.count("/"), -file.stamp.modified.ms()) }
