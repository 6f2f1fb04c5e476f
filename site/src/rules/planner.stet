// Proposes the steps that take both folders to a settlement. Deletions come last, so that she can
// stop and look before anything goes, except where a file is in another's way.
import ./bundles { bundle }
import ./draft { Draft }
import ./listing { Files }
import ./moves
import ./names { Casing, Names }
import ./pairs { File }
import ./settlement { Kept, Settlement }
import ./sides { Side, Sided }
import ./steps { Load, Phase, Step }

pub fn propose(files: Sided<Files>, settled: Settlement) -> List<Step> {
  var draft = Draft(files, settled.casing)
  work = Sided.by(side => work_on(side, files.at(side), settled))

  for side in Side.all {
    delete(edit draft, side, work.at(side).in_the_way, :clearing)
  }

  for side in Side.all {
    for (verb, load) in moves.order(work.at(side).moving, work.at(side).staying, settled.casing) {
      draft.add(Step { phase: :moving, verb, side, load })
    }
  }

  for side in Side.all { copy_to(edit draft, side, settled.kept) }
  for side in Side.all { delete(edit draft, side, work.at(side).left_over, :deleting) }
  draft.steps
}

// What happens within one folder. The files that are in the way or left over get deleted.
data Work { moving: List<Load>, staying: List<Text>, in_the_way: List<File>, left_over: List<File> }

fn work_on(side: Side, files: Files, settled: Settlement) -> Work {
  file_moves = settled.kept.filter_map(kept => move_of(kept, side))
  dropped = settled.dropped.filter(it => it.side == side).map(it => it.file)
  moving = bundle_moves(file_moves, files, dropped.map(file => file.path), settled.casing)

  // A dropped file mustn't hold a name that's wanted, or ride along in a folder that moves.
  ends = moving.flat_map(load => [load.source(), load.target()])
  wanted = Names(settled.casing, settled.kept.map(kept => kept.path) + ends)
  in_the_way = dropped.filter(file => not wanted.is_free(file.path))
  left_over = dropped.filter(file => wanted.is_free(file.path))
  leaving = file_moves.map(load => load.from) + in_the_way.map(file => file.path)
  Work { moving, staying: without(files.keys(), leaving), in_the_way, left_over }
}

// A folder moves in one piece if all that's kept of it goes together, to a folder that gets no
// other files, and if that doesn't bring more deletions forward than it saves moves.
fn bundle_moves(loads: [Load], files: Files, dropped: [Text], casing: Casing) -> List<Load> {
  if loads.is_empty() { return [] }
  survivors = without(files.keys(), dropped)
  unmoved = without(survivors, loads.map(load => load.from))
  before = Names(casing, survivors)
  after = Names(casing, unmoved + loads.map(load => load.to))
  gone = Names(casing, dropped)
  bundle(loads, it => {
    before.count(it.from) == it.count
      and after.count(it.to) == it.count
      and gone.count(it.from) + gone.count(it.to) < it.count
  })
}

fn without(all: [Text], unwanted: [Text]) -> List<Text> {
  excluded = Set.of(unwanted)
  all.filter(path => not excluded.has(path))
}

// A losing twin moves too, and is then replaced if its contents differ.
fn move_of(kept: Kept, side: Side) -> Load? {
  file = if kept.side == side { kept.file } else { try kept.twin }
  if file.path == kept.path { none } else { Load.of_file(file, kept.path) }
}

// The moves are over by now, so a file is copied between the same paths on the two sides.
fn copy_to(edit draft: Draft, side: Side, all_kept: [Kept]) {
  var new_files = List<Load>()
  for kept in all_kept.filter(it => it.side != side and it.needs_copy()).sorted_by(it => it.path) {
    load = Load.of_file(File { ..kept.file, path: kept.path }, kept.path)
    match kept.twin {
      some(twin) => draft.add(Step {
        phase: :copying,
        verb: :replace(twin.stamp),
        side,
        load,
        replaces_newer: kept.is_older,
      })
      none => new_files.push(load)
    }
  }

  loads = bundle(new_files, it => {
    is_new = draft.files_in(side, it.to) == 0
    is_new and 1 < it.count and it.count == draft.files_in(side.other(), it.from)
  })

  for load in loads { draft.add(Step { phase: :copying, verb: :add, side, load }) }
}

fn delete(edit draft: Draft, side: Side, files: [File], phase: Phase) {
  each_file = files.map(file => Load.of_file(file, file.path))
  loads = bundle(each_file, it => 1 < it.count and it.count == draft.files_in(side, it.from))
  for load in loads { draft.add(Step { phase, verb: :delete, side, load }) }
}
