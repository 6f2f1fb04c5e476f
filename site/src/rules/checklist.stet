// The only way for the page to get a checklist.
import ./listing { Files }
import ./planner
import ./rehearsal { Action, Disks, Goal }
import ./settlement { Settlement }
import ./sides { Place, Side, Sided }
import ./steps { Step }

// Returns none if the planner's steps fail their rehearsal, which would be a bug in the planner.
pub fn write(files: Sided<Files>, settled: Settlement) -> List<Step>? {
  claim if result is some(steps) { rehearsal.is_safe(goal(files, settled), actions(steps)) }

  proposed = planner.propose(files, settled)
  if rehearsal.passes(goal(files, settled), actions(proposed)) { proposed } else { none }
}

fn actions(all: [Step]) -> List<Action> { all.flat_map(step => step.actions()) }

fn goal(files: Sided<Files>, settled: Settlement) -> Goal {
  listed = Side.all.flat_map(side => files.at(side).map((path, _) => Place { side, path }))
  start = Map.of(listed, place => (place, place))
  Goal { start, finish: finish(settled), casing: settled.casing }
}

fn finish(settled: Settlement) -> Disks {
  var disks = Disks()
  for side in Side.all {
    for pair in settled.untouched {
      place = Place { side, path: pair.file(side)?.path else continue }
      disks[place] = place
    }

    for kept in settled.kept {
      disks[Place { side, path: kept.path }] = match kept.twin {
        some(twin) if side != kept.side and twin.stamp == kept.file.stamp => Place {
          side,
          path: twin.path,
        }
        else => Place { side: kept.side, path: kept.file.path }
      }
    }
  }

  disks
}
