// Proposes the steps that take both folders to a settlement. Deletions come last, so that she can
// stop and look before anything goes, except where a file is in another's way.
import ./bundles { Bundle, bundle }
import ./bystanders { Bystanders }
import ./draft { Draft }
import ./listing { Files }
import ./moves
import ./names { Names }
import ./pairs { File }
import ./paths
import ./settlement { Kept, Settlement }
import ./sides { Side, Sided }
import ./steps { Load, Phase, Step }

pub fn propose(files: Sided<Files>, settled: Settlement) -> List<Step> {
  on_disk = Sided.by(side => files.at(side).keys() + settled.left_out.at(side).keys())
  at_first = Sided.by(side => Bystanders(settled.left_out.at(side), settled.casing))
  var draft = Draft(on_disk, settled.casing)
  work = Sided.by(side => work_on(side, files.at(side), at_first.at(side), settled))

  for side in Side.all {
    delete(edit draft, side, work.at(side).in_the_way, at_first.at(side), :clearing)
  }

  for side in Side.all {
    for (verb, load) in moves.order(work.at(side).moving, work.at(side).staying, settled.casing) {
      draft.add(Step { phase: :moving, verb, side, load })
    }
  }

  at_last = Sided.by(side => at_first.at(side).after(work.at(side).moving))
  for side in Side.all {
    copy_to(edit draft, side, settled.kept, at_last.at(side.other()))
  }

  for side in Side.all {
    delete(edit draft, side, work.at(side).left_over, at_last.at(side), :deleting)
  }

  draft.steps
}

// What happens within one folder. The files that are in the way or left over get deleted.
data Work { moving: List<Load>, staying: List<Text>, in_the_way: List<File>, left_over: List<File> }

fn work_on(side: Side, files: Files, left_out: Bystanders, settled: Settlement) -> Work {
  file_moves = settled.kept.filter_map(kept => move_of(kept, side))
  dropped = settled.dropped.filter(it => it.side == side).map(it => it.file)
  var wanted = Names(settled.casing, settled.kept.map(kept => kept.path))
  moving = bundle_moves(file_moves, files, dropped.map(file => file.path), left_out, wanted)

  // A dropped file mustn't hold a name that's wanted, or ride along in a folder that moves.
  for end in moving.flat_map(load => [load.source(), load.target()]) { wanted.add(end) }
  in_the_way = dropped.filter(file => not wanted.is_free(file.path))
  left_over = dropped.filter(file => wanted.is_free(file.path))
  riders = moving.flat_map(load => load.left_out.map((rest, _) => load.from + rest))
  leaving = file_moves.map(load => load.from) + in_the_way.map(file => file.path) + riders
  staying = without(files.keys() + settled.left_out.at(side).keys(), leaving)
  Work { moving, staying, in_the_way, left_over }
}

// A folder moves in one piece if all that's kept of it goes together, to a folder that gets no
// other files, and if that doesn't bring more deletions forward than it saves moves.
fn bundle_moves(
  loads: [Load],
  files: Files,
  dropped: [Text],
  left_out: Bystanders,
  wanted: Names,
) -> List<Load> {
  if loads.is_empty() { return [] }
  casing = wanted.casing
  survivors = without(files.keys(), dropped)
  unmoved = without(survivors, loads.map(load => load.from))
  before = Names(casing, survivors)
  after = Names(casing, unmoved + loads.map(load => load.to))
  gone = Names(casing, dropped)
  bundled = bundle(loads, it => {
    before.count(it.from) == it.count
      and after.count(it.to) == it.count
      and gone.count(it.from) + gone.count(it.to) < it.count
      and left_out.allow_move(it.from, it.to, wanted)
  })

  bundled.map(load => left_out.noted_on(load))
}

fn without(all: [Text], unwanted: [Text]) -> List<Text> {
  excluded = Set.of(unwanted)
  all.filter(path => not excluded.has(path))
}

// A losing twin moves too, and is then replaced if its contents differ.
fn move_of(kept: Kept, side: Side) -> Load? {
  file = if kept.side == side { kept.file } else { try kept.twin }
  if file.path == kept.path { none } else { Load.of_file(file, kept.path) }
}

// The moves are over by now, so a file is copied between the same paths on the two sides.
fn copy_to(edit draft: Draft, side: Side, all_kept: [Kept], at_source: Bystanders) {
  var new_files = List<Load>()
  for kept in all_kept.filter(it => it.side != side and it.needs_copy()).sorted_by(it => it.path) {
    load = Load.of_file(File { ..kept.file, path: kept.path }, kept.path)
    match kept.twin {
      some(twin) => draft.add(Step {
        phase: :copying,
        verb: :replace(twin.stamp),
        side,
        load,
        replaces_newer: kept.is_older,
      })
      none => new_files.push(load)
    }
  }

  // A made-up name may match the list, and she'd then skip that file with the left-out ones.
  renamed = paths.count_by_folder(all_kept.filter(it => it.is_displaced()).map(it => it.path))
  loads = bundle(new_files, it => {
    is_new = draft.files_in(side, it.to) == 0
    is_clear = not renamed.has(it.from) or at_source.inside(it.from).is_empty()
    is_new and is_clear and is_whole(it, draft.files_in(side.other(), it.from), at_source)
  })

  for load in loads {
    draft.add(Step { phase: :copying, verb: :add, side, load: at_source.noted_on(load) })
  }
}

fn delete(edit draft: Draft, side: Side, files: [File], left_out: Bystanders, phase: Phase) {
  each_file = files.map(file => Load.of_file(file, file.path))
  loads = bundle(each_file, it => is_whole(it, draft.files_in(side, it.from), left_out))
  for load in loads {
    draft.add(Step { phase, verb: :delete, side, load: left_out.noted_on(load) })
  }
}

// It has several files, and they're all that the folder holds, apart from left-out ones.
fn is_whole(folder: Bundle, files_held: Int, left_out: Bystanders) -> Bool {
  1 < folder.count and folder.count + left_out.inside(folder.from).size == files_held
}
