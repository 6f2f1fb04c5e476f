// Follows generated checklists to the letter, on a slow model of a disk that shares no code with
// the rehearsal. Unlike that, it has folders that linger when empty, and takes along all that's in
// one.
import random
import ./checklist
import ./choices { Choice, Choices }
import ./helpers
import ./matching
import ./pairs { Pair }
import ./stamps { Stamp }

// An entry with no stamp is a folder. No path here ends with a slash.
data Entry { path: Text, stamp: Stamp? }
data Disk { casing: Casing, entries: List<Entry> = [] }

fn Disk.fold(self, path: Str) -> Text {
  if @casing is :ignored { path.lower_ascii() } else { path }
}

fn Disk.find(self, path: Str) -> Entry? {
  @entries.first_where(it => @fold(it.path) == @fold(path))
}

// The entry at a path, and all that's in it.
fn Disk.branch(self, path: Str) -> List<Entry> {
  @entries.filter(it => @fold("{it.path}/").starts_with(@fold("{path}/")))
}

fn above(path: Str) -> List<Text> {
  parts = path.split('/').list()
  List.filled_by(parts.size - 1, depth => parts[..depth + 1].join("/"))
}

fn Disk.create(edit self, entry: Entry) -> Bool {
  if @find(entry.path) is not none { return false }
  if above(entry.path).any(folder => @find(folder)?.stamp is not none) { return false }
  for path in above(entry.path) {
    if @find(path) is none { @entries.push(Entry { path, stamp: none }) }
  }

  @entries.push(entry)
  true
}

fn Disk.remove_one(edit self, path: Str) {
  found = @branch(path)
  expect found.size == 1
  @entries.retain(it => it != found[0])
}

fn Disk.files(self) -> Files {
  Map.of_pairs(@entries.filter_map(it => it.stamp.map(stamp => (it.path, stamp))))
}

fn follow(edit disks: Sided<Disk>, step: Step) {
  (from, to) = (step.load.source(), step.load.target())
  carried = disks.at(step.source_side()).branch(from)
  expect carried.count(it => it.stamp is not none) == step.load.files.size

  edit disk = disks.at(step.side)
  if step.verb is :replace(loser) {
    expect disk.find(to)?.stamp == loser
    disk.remove_one(to)
  }

  if step.verb.is_move() {
    expect disk.find(to) is none and not disk.fold(to).starts_with(disk.fold("{from}/"))
    disk.entries.retain(it => not carried.has(it))
  }

  for entry in carried {
    if step.verb is not :delete {
      expect disk.create(Entry { ..entry, path: to + entry.path[from.size..] })
    } else if entry.stamp is not none {
      disk.remove_one(entry.path)
    }
  }

  // On a disk that ignores capitals, a folder may have gone already under another spelling.
  for folder in step.emptied.map(it => "{it.trim_suffix("/")}") {
    if disk.find(folder) is not none { disk.remove_one(folder) }
  }
}

// So few names make swaps, and clashes of every kind, common.
fn random_path(edit rng: random.Rng) -> Text {
  List.filled_by(1 + rng.below(3), _ => ["a", "b", "c", "A"][rng.below(4)]).join("/")
}

fn random_disks(edit rng: random.Rng, casing: Casing) -> Sided<Disk> {
  var disks = Sided.by(_ => Disk { casing })
  new_homes = List.filled_by(2, _ => random_path(edit rng))
  for size in 1..=rng.below(12) {
    path = random_path(edit rng)
    carried = match path.cut('/') {
      ("a", some(rest)) => "{new_homes[0]}/{rest}"
      ("b", some(rest)) => "{new_homes[1]}/{rest}"
      else => path
    }

    twin = if rng.below(4) == 0 { random_path(edit rng) } else { carried }
    _ = disks.left.create(Entry { path, stamp: helpers.stamp(size) })
    _ = disks.right.create(Entry { path: twin, stamp: helpers.stamp(size, day: rng.below(5) / 4) })
  }

  disks
}

fn random_choices(edit rng: random.Rng, all: [Pair]) -> Choices {
  options: List<Choice?> = [helpers.left_wins, helpers.right_wins, Choice.both, none]
  var made = Choices {}
  made.set_folder("", options[rng.below(4)])
  made.set_folder("{random_path(edit rng)}/", options[rng.below(4)])
  for pair in all {
    if rng.below(6) == 0 { made.set_file(pair, options[rng.below(3)]) }
  }

  made
}

// The stamps that one side should end up with, worked out straight from the choices.
fn wanted_stamps(all: [Pair], made: Choices, side: Side) -> List<Stamp> {
  all.flat_map(pair => {
    sources: List<Side> = match made.ruling(pair).choice() {
      some(:wins(winner)) => [winner]
      some(:both) if pair.left != pair.right => [:left, :right]
      else => [side]
    }

    sources.filter_map(source => pair.file(source)?.stamp)
  })
}

fn in_order(all: [Stamp]) -> List<Stamp> { all.sorted_by(it => (it.size, it.modified.ms())) }

fn try_one(edit rng: random.Rng, disk_casing: Casing, assumed: Casing) {
  var disks = random_disks(edit rng, disk_casing)
  files = Sided.by(side => disks.at(side).files())
  all = matching.compare(files).pairs
  made = random_choices(edit rng, all)
  settled = settlement.settle(all, made, assumed, helpers.tags)
  for step in checklist.write(files, settled) else panic("the rehearsal failed") {
    follow(edit disks, step)
  }

  for side in Side.all {
    found = disks.at(side).files()
    expect all.count(pair => pair.file(side) is not none) == files.at(side).size
    expect in_order(found.values()) == in_order(wanted_stamps(all, made, side))
    expect settled.kept.all(kept => found.get(kept.path) == kept.file.stamp)
  }

  if settled.untouched.all(pair => pair.is_identical()) {
    expect disks.left.files() == disks.right.files()
  }
}

test "a checklist can be followed, and leaves just what was chosen" (seed: u32) {
  set_time_limit(120s)
  var rng = random.new(seed)
  for _ in 0..10 {
    try_one(edit rng, :ignored, :ignored)
    try_one(edit rng, :respected, :ignored)
    try_one(edit rng, :respected, :respected)
  }
}
