// The only way for the page to get a checklist.
import ./listing { Files }
import ./pairs { File }
import ./planner
import ./rehearsal { Action, Disks, Goal }
import ./settlement { Kept, Settlement }
import ./sides { Place, Side, Sided }
import ./steps { Step }

// Returns none if the settlement or the steps fail their check, which only a bug could cause.
pub fn write(files: Sided<Files>, settled: Settlement) -> List<Step>? {
  claim if result is some(steps) { rehearsal.is_safe(goal(files, settled), actions(steps)) }
  claim if result is not none { is_outcome(goal(files, settled).finish, settled) }

  wanted = goal(files, settled)
  if not protects_all(wanted.finish, settled) { return none }
  proposed = planner.propose(files, settled)
  if rehearsal.passes(wanted, actions(proposed)) { proposed } else { none }
}

// The disks have every kept or untouched file, and no others.
pub spec fn is_outcome(disks: Disks, settled: Settlement) -> Bool {
  protects_all(disks, settled) and has_no_others(disks, settled)
}

spec fn has_no_others(disks: Disks, settled: Settlement) -> Bool {
  every place, _ in disks {
    (any kept in settled.kept { kept.path == place.path })
      or any pair in settled.untouched { pair.file(place.side)?.path == place.path }
  }
}

// The rehearsal only guards the files that are in the goal. So each kept or untouched file has to
// be there, which it wouldn't be if two had been given one name.
fn protects_all(disks: Disks, settled: Settlement) -> Bool {
  settled.kept.all(it => ends_at(disks, it.side, it.file.path, it.path) and is_shared(disks, it))
    and settled.untouched.all(
      pair => stays(disks, :left, pair.left) and stays(disks, :right, pair.right)
    )
}

// The other side ends up with a copy, unless its own twin has the same contents.
fn is_shared(disks: Disks, kept: Kept) -> Bool {
  other = kept.side.other()
  if kept.twin is some(twin) and twin.stamp == kept.file.stamp {
    return ends_at(disks, other, twin.path, kept.path)
  }

  original = Place { side: kept.side, path: kept.file.path }
  disks.get(Place { side: other, path: kept.path }) == original
}

fn stays(disks: Disks, side: Side, listed: File?) -> Bool {
  file = listed else return true
  ends_at(disks, side, file.path, file.path)
}

fn ends_at(disks: Disks, side: Side, listed_path: Text, final_path: Text) -> Bool {
  disks.get(Place { side, path: final_path }) == Place { side, path: listed_path }
}

fn actions(all: [Step]) -> List<Action> { all.flat_map(step => step.actions()) }

// What the disks hold now, and what they have to hold after the last step.
pub fn goal(files: Sided<Files>, settled: Settlement) -> Goal {
  claim result.casing == settled.casing
  claim every place: Place {
    is_left_out = settled.left_out.at(place.side).has(place.path)
    is_listed = is_left_out or files.at(place.side).has(place.path)
    result.left_out.has(place) == is_left_out
      and result.start.get(place) == if is_listed { place } else { none }
  }

  left_out = places(:left, settled.left_out.left) + places(:right, settled.left_out.right)
  listed = places(:left, files.left) + places(:right, files.right) + left_out
  start = Map.of(listed, place => (place, place))
  Goal { start, finish: finish(settled), casing: settled.casing, left_out }
}

fn places<V>(side: Side, files: Map<Text, V>) -> List<Place> {
  claim every place: Place {
    result.has(place) == (place.side == side and files.has(place.path))
  }

  files.map((path, _) => Place { side, path })
}

fn finish(settled: Settlement) -> Disks {
  claim has_no_others(result, settled)

  var disks = Disks()
  for side in Side.all {
    for pair in settled.untouched {
      place = Place { side, path: pair.file(side)?.path else continue }
      disks[place] = place
    }

    for kept in settled.kept {
      disks[Place { side, path: kept.path }] = match kept.twin {
        some(twin) if side != kept.side and twin.stamp == kept.file.stamp => Place {
          side,
          path: twin.path,
        }
        else => Place { side: kept.side, path: kept.file.path }
      }
    }
  }

  disks
}
