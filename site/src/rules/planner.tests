// Follows generated checklists to the letter on the model disk, taking along all that's in a
// folder.
import ./choices { Choices }
import ./helpers
import ./model_disk { Disk, Entry }
import ./pairs { Pair }
import ./samples { Sample }
import ./stamps { Stamp }

fn follow(edit disks: Sided<Disk>, step: Step) {
  (from, to) = (step.load.source(), step.load.target())
  carried = disks.at(step.source_side()).branch(from)
  expect carried.count(it => it.stamp is not none) == step.load.files.size

  edit disk = disks.at(step.side)
  if step.verb is :replace(loser) {
    expect disk.find(to)?.stamp == loser
    disk.remove_one(to)
  }

  if step.verb.is_move() {
    expect disk.find(to) is none and not disk.fold(to).starts_with(disk.fold("{from}/"))
    disk.entries.retain(it => not carried.has(it))
  }

  for entry in carried {
    if step.verb is not :delete {
      expect disk.create(Entry { ..entry, path: to + entry.path[from.size..] })
    } else if entry.stamp is not none {
      disk.remove_one(entry.path)
    }
  }

  // On a disk that ignores capitals, a folder may have gone already under another spelling.
  for folder in step.emptied.map(it => "{it.trim_suffix("/")}") {
    if disk.find(folder) is not none { disk.remove_one(folder) }
  }
}

// The stamps that one side should end up with, worked out straight from the choices.
fn wanted_stamps(all: [Pair], made: Choices, side: Side) -> List<Stamp> {
  all.flat_map(pair => {
    sources: List<Side> = match made.ruling(pair).choice() {
      some(:wins(winner) | :crossed(winner)) => [winner]
      some(:both | :carried(_)) if pair.left != pair.right => [:left, :right]
      some(:merge(_)) => [merged_version(pair) else side]
      else => [side]
    }

    sources.filter_map(source => pair.file(source)?.stamp)
  })
}

// Every sample's dates have a time zone.
fn merged_version(pair: Pair) -> Side? {
  left = pair.left else return :right
  right = pair.right else return :left
  if left.stamp == right.stamp or left.stamp.modified > right.stamp.modified { return :left }
  if right.stamp.modified > left.stamp.modified { :right } else { none }
}

// Where a merge puts a file, if nothing is in its way.
fn merged_path(sample: Sample, pair: Pair, layout: Side) -> Text {
  if pair.file(layout) is some(file) { return file.path }
  path = pair.paths()[0]
  moved = sample.twins.at(layout.other())
  folder = moved.keys().filter(it => path.starts_with(it)).max_by(it => it.size) else return path
  moved[folder] + path[folder.size..]
}

// A merged file is at its path on both disks, unless it gave way to another that's left there.
// So is one that she sent to the other side's path by itself.
fn check_merged_paths(sample: Sample, after: Sided<Files>) {
  assumed = Disk { casing: sample.settled.casing }
  for pair in sample.pairs.filter(it => it.left != it.right) {
    (layout, wanted_version) = match sample.choices.ruling(pair).choice() {
      some(:merge(side)) => (side, merged_version(pair))
      some(:crossed(side)) => (side.other(), some(side))
      some(:carried(_)) if pair.kind() is :only(side) => (side.other(), some(side))
      else => continue
    }

    version = wanted_version else {
      for side in Side.all {
        expect pair.file(side) is some(it) and after.at(side)[it.path] == it.stamp
      }

      continue
    }

    stamp = pair.file(version)?.stamp else panic("a version is a file")
    path = merged_path(sample, pair, layout)
    if after.left.get(path) == stamp and after.right.get(path) == stamp { continue }

    wanted = assumed.fold("{path}/")
    others = (after.left.keys() + after.right.keys()).map(it => assumed.fold("{it}/"))
    expect others.any(it => it.starts_with(wanted) or wanted.starts_with(it))
    tag = " ({helpers.tags.at(if pair.is_alike() { layout } else { version })}"
    expect after.left.any(
      (name, it) => it == stamp and name.contains(tag) and after.right[name] == it
    )
  }
}

fn in_order(all: [Stamp]) -> List<Stamp> { all.sorted_by(it => (it.size, it.modified.ms())) }

fn try_one(sample: Sample) {
  Sample { files, pairs: all, choices: made, settled, .. } = sample
  var disks = copy sample.disks
  for step in sample.steps { follow(edit disks, step) }

  for side in Side.all {
    found = disks.at(side).files()
    expect all.count(pair => pair.file(side) is not none) == files.at(side).size
    expect in_order(found.values()) == in_order(wanted_stamps(all, made, side))
    expect settled.kept.all(kept => found.get(kept.path) == kept.file.stamp)
  }

  check_merged_paths(sample, Sided.by(side => disks.at(side).files()))
  if settled.untouched.all(pair => pair.is_identical()) {
    expect disks.left.files() == disks.right.files()
  }
}

test "a checklist can be followed, and leaves just what was chosen" (seed: u32) {
  set_time_limit(120s)
  for sample in samples.generate(seed, 10) { try_one(sample) }
}

test "if the listed names fit on a disk, so does each one that a step makes" (seed: u32) {
  set_time_limit(120s)
  long: List<Text> = [
    "a".repeat(255),
    "A".repeat(255),
    "é".repeat(125) + ".txt",
    "a." + "x".repeat(253),
  ]
  for sample in samples.generate(seed, 1, parts: long) {
    for step in sample.steps { expect step.load.to.split('/').all(name => name.size <= 255) }
    try_one(sample)
  }
}

test "the samples have each thing that a merge does" {
  all = samples.generate(1, 100).map(sample => sample.settled)
  carried = all.flat_map(it => it.kept).filter(kept => kept.wanted != kept.file.path)
  expect carried.any(kept => kept.twin is none) and carried.any(kept => kept.twin is not none)
  expect carried.any(kept => kept.is_displaced())
}
