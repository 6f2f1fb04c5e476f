// The only way for the page to get a checklist.
import ./listing { Files }
import ./pairs { File }
import ./planner
import ./rehearsal { Action, Disks, Goal }
import ./settlement { Settlement }
import ./sides { Place, Side, Sided }
import ./steps { Step }

// Returns none if the settlement or the steps fail their check, which only a bug could cause.
pub fn write(files: Sided<Files>, settled: Settlement) -> List<Step>? {
  claim if result is some(steps) { rehearsal.is_safe(goal(files, settled), actions(steps)) }
  claim if result is not none { protects_all(goal(files, settled).finish, settled) }

  wanted = goal(files, settled)
  if not protects_all(wanted.finish, settled) { return none }
  proposed = planner.propose(files, settled)
  if rehearsal.passes(wanted, actions(proposed)) { proposed } else { none }
}

// The rehearsal only guards the files that are in the goal. So each kept or untouched file has to
// be there, which it wouldn't be if two had been given one name.
fn protects_all(disks: Disks, settled: Settlement) -> Bool {
  settled.kept.all(it => ends_at(disks, it.side, it.file.path, it.path))
    and settled.untouched.all(
      pair => stays(disks, :left, pair.left) and stays(disks, :right, pair.right)
    )
}

fn stays(disks: Disks, side: Side, listed: File?) -> Bool {
  file = listed else return true
  ends_at(disks, side, file.path, file.path)
}

fn ends_at(disks: Disks, side: Side, listed_path: Text, final_path: Text) -> Bool {
  disks.get(Place { side, path: final_path }) == Place { side, path: listed_path }
}

fn actions(all: [Step]) -> List<Action> { all.flat_map(step => step.actions()) }

fn goal(files: Sided<Files>, settled: Settlement) -> Goal {
  listed = Side.all.flat_map(side => files.at(side).map((path, _) => Place { side, path }))
  start = Map.of(listed, place => (place, place))
  Goal { start, finish: finish(settled), casing: settled.casing }
}

fn finish(settled: Settlement) -> Disks {
  var disks = Disks()
  for side in Side.all {
    for pair in settled.untouched {
      place = Place { side, path: pair.file(side)?.path else continue }
      disks[place] = place
    }

    for kept in settled.kept {
      disks[Place { side, path: kept.path }] = match kept.twin {
        some(twin) if side != kept.side and twin.stamp == kept.file.stamp => Place {
          side,
          path: twin.path,
        }
        else => Place { side: kept.side, path: kept.file.path }
      }
    }
  }

  disks
}
