// Generates two folders that have wandered apart, some choices, and the checklist for them.
import random
import ./checklist
import ./choices { Choice, Choices }
import ./helpers
import ./listing { Files }
import ./matching { Comparison }
import ./model_disk { Disk, Entry }
import ./moved_folders { Twins }
import ./names { Casing }
import ./pairs { Pair }
import ./paths
import ./preview
import ./settlement { Settlement }
import ./sides { Side, Sided }
import ./stamps { Stamp }
import ./steps { Step }

pub data Sample {
  disks: Sided<Disk>,
  files: Sided<Files>,
  pairs: List<Pair>,
  twins: Twins,
  choices: Choices,
  settled: Settlement,
  steps: List<Step>,
}

// What the final tree says that one side will have. An undecided file stays on its own side.
pub fn Sample.promised(self, side: Side) -> Files {
  waiting =
    @pairs.filter(it => settlement.decision(it, @choices) is none).filter_map(it => it.file(side))
  Map.of_pairs(preview.final_tree(@settled).filter_map((path, entry) => {
    if entry.source() is some(file) { return some((path, file.stamp)) }
    waiting.first_where(it => it.path == path).map(file => (path, file.stamp))
  }))
}

// Where one side's left-out files should end up: where they were, unless a folder above them moves.
pub fn Sample.left_out_after(self, side: Side) -> Files {
  moves = @steps.filter(it => it.side == side and it.verb.is_move() and it.load.is_folder())
  left_out = @disks.at(side).files().filter((path, _) => not @files.at(side).has(path))
  Map.of_pairs(left_out.map((listed, stamp) => {
    var path = copy listed
    for step in moves {
      if path.starts_with(step.load.from) { path = step.load.to + path[step.load.from.size..] }
    }

    (path, stamp)
  }))
}

// All that one side should have in the end.
pub fn Sample.outcome(self, side: Side) -> Files {
  Map.of_pairs(@promised(side).into_list() + @left_out_after(side).into_list())
}

const plain_parts: List<Text> = ["a", "b", "c", "A"]

// Each round has a sample for each kind of disk, and each thing that she may safely say of it.
// `list` is what she leaves out.
pub fn generate(
  seed: u32,
  rounds: Int,
  parts: List<Text> = plain_parts,
  list: Str = "",
) -> List<Sample> {
  var rng = random.new(seed), all = List<Sample>()
  for _ in 0..rounds {
    all.push(sample(edit rng, parts, list, :ignored, :ignored))
    all.push(sample(edit rng, parts, list, :respected, :ignored))
    all.push(sample(edit rng, parts, list, :respected, :respected))
  }

  all
}

fn sample(
  edit rng: random.Rng,
  parts: [Text],
  list: Str,
  disk_casing: Casing,
  assumed: Casing,
) -> Sample {
  disks = random_disks(edit rng, parts, disk_casing)
  (files, left_out) = helpers.leaving_out(list, Sided.by(side => disks.at(side).files()))
  Comparison { pairs: all, twins } = helpers.compared(files)
  made = random_choices(edit rng, parts, all, twins)
  settled = settlement.settle(all, twins, made, assumed, helpers.tags, left_out)
  written = checklist.write(files, settled) else panic("the rehearsal failed")
  Sample { disks, files, pairs: all, twins, choices: made, settled, steps: written }
}

// So few names make swaps, and clashes of every kind, common.
fn random_path(edit rng: random.Rng, parts: [Text]) -> Text {
  List.filled_by(1 + rng.below(3), _ => parts[rng.below(parts.size)]).join("/")
}

fn random_disks(edit rng: random.Rng, parts: [Text], casing: Casing) -> Sided<Disk> {
  var disks = Sided.by(_ => Disk { casing })
  new_homes = List.filled_by(2, _ => random_path(edit rng, parts))

  // In these, every file is in a folder that moved, so the moves are easy to recognize.
  is_tidy = rng.below(3) == 0
  for size in 1..=rng.below(12) {
    path = (if is_tidy { "{parts[rng.below(2)]}/" } else { "" }) + random_path(edit rng, parts)
    carried = match path.cut('/') {
      (first, some(rest)) if first == parts[0] => "{new_homes[0]}/{rest}"
      (first, some(rest)) if first == parts[1] => "{new_homes[1]}/{rest}"
      else => path
    }

    twin = if not is_tidy and rng.below(4) == 0 { random_path(edit rng, parts) } else { carried }
    _ = disks.left.create(Entry { path, stamp: usual_stamp(size) })
    _ = disks.right.create(Entry { path: twin, stamp: twin_stamp(edit rng, size) })
  }

  // These were added beside another file, whose folder may have moved.
  for size in 13..13 + rng.below(if is_tidy { 6 } else { 2 }) {
    edit disk = disks.at(Side.all[rng.below(2)])
    if disk.entries.is_empty() { continue }
    folder = paths.parent(disk.entries[rng.below(disk.entries.size)].path)
    _ = disk.create(Entry { path: folder + parts[rng.below(parts.size)], stamp: usual_stamp(size) })
  }

  // These are empty, or look just like another file.
  for _ in 0..rng.below(3) {
    entry = Entry { path: random_path(edit rng, parts), stamp: usual_stamp(rng.below(3)) }
    _ = disks.at(Side.all[rng.below(2)]).create(entry)
  }

  disks
}

fn usual_stamp(size: Size) -> Stamp { helpers.stamp(size, day: 1) }

// Most are like the left's file. The rest are newer, older, or have its date and another size.
fn twin_stamp(edit rng: random.Rng, size: Size) -> Stamp {
  match rng.below(12) {
    0 | 1 => helpers.stamp(size, day: 2)
    2 => helpers.stamp(size, day: 0)
    3 => usual_stamp(size + 20)
    else => usual_stamp(size)
  }
}

fn random_choices(edit rng: random.Rng, parts: [Text], all: [Pair], twins: Twins) -> Choices {
  options: List<Choice?> = [helpers.left_wins, helpers.right_wins, Choice.both, none]
    + [helpers.as_on_left, helpers.as_on_right]
  var made = Choices {}
  made.set_folder("", options[rng.below(options.size)])
  made.set_folder("{random_path(edit rng, parts)}/", options[rng.below(options.size)])
  for pair in all {
    offered = choices.offered_for(pair, twins)
    odds = if offered.size > 3 { 3 } else { 6 }
    if rng.below(odds) == 0 { made.set_file(pair, offered[rng.below(offered.size)]) }
  }

  made
}
