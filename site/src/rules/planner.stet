// Proposes the steps that take both folders to a settlement. Deletions come last, so that she can
// stop and look before anything goes, except where a file is in another's way.
import ./listing { Files }
import ./moves
import ./names { Names }
import ./pairs { File }
import ./settlement { Kept, Settlement }
import ./sides { Side, Sided }
import ./steps { Draft, Load, Phase, Step }

pub fn propose(files: Sided<Files>, settled: Settlement) -> List<Step> {
  var draft = Draft { names: Sided.by(side => Names(settled.casing, files.at(side).keys())) }
  work = Sided.by(side => work_on(side, files.at(side), settled))

  for side in Side.all {
    delete(edit draft, side, work.at(side).in_the_way, :clearing)
  }

  for side in Side.all {
    for (verb, load) in moves.order(work.at(side).moving, work.at(side).staying, settled.casing) {
      draft.add(Step { phase: :moving, verb, side, load })
    }
  }

  for side in Side.all { copy_to(edit draft, side, settled.kept) }
  for side in Side.all { delete(edit draft, side, work.at(side).left_over, :deleting) }
  draft.steps
}

// What happens within one folder. The files that are in the way or left over get deleted.
data Work { moving: List<Load>, staying: List<Text>, in_the_way: List<File>, left_over: List<File> }

fn work_on(side: Side, files: Files, settled: Settlement) -> Work {
  file_moves = settled.kept.filter_map(kept => move_of(kept, side))
  dropped = settled.dropped.filter(it => it.side == side).map(it => it.file)
  moving = file_moves.sorted_by(load => load.from)

  wanted = Names(settled.casing, settled.kept.map(kept => kept.path))
  in_the_way = dropped.filter(file => not wanted.is_free(file.path))
  left_over = dropped.filter(file => wanted.is_free(file.path))
  leaving = Set.of(file_moves.map(load => load.from) + in_the_way.map(file => file.path))
  Work {
    moving,
    staying: files.keys().filter(path => not leaving.has(path)),
    in_the_way,
    left_over,
  }
}

// A losing twin moves too, and is then replaced if its contents differ.
fn move_of(kept: Kept, side: Side) -> Load? {
  file = if kept.side == side { kept.file } else { try kept.twin }
  if file.path == kept.path { none } else { Load.of_file(file, kept.path) }
}

// The moves are over by now, so a file is copied between the same paths on the two sides.
fn copy_to(edit draft: Draft, side: Side, all_kept: [Kept]) {
  var new_files = List<Load>()
  for kept in all_kept.filter(it => it.side != side and it.needs_copy()).sorted_by(it => it.path) {
    load = Load.of_file(File { ..kept.file, path: kept.path }, kept.path)
    match kept.twin {
      some(twin) => draft.add(Step { phase: :copying, verb: :replace(twin.stamp), side, load })
      none => new_files.push(load)
    }
  }

  for load in new_files { draft.add(Step { phase: :copying, verb: :add, side, load }) }
}

fn delete(edit draft: Draft, side: Side, files: [File], phase: Phase) {
  loads = files.map(file => Load.of_file(file, file.path))
  for load in loads { draft.add(Step { phase, verb: :delete, side, load }) }
}
