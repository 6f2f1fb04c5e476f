// A checklist as a shell script. Beyond POSIX, it needs mktemp, and a `date` that has -r.
import shlex { quote }
import ./names { Casing }
import ./paths
import ./sides { Place, Sided }
import ./stamps { Stamp }
import ./steps { Step }

const preamble: Str = embed "script_preamble.sh"

// It leaves out the first `done` steps, which she has done by hand.
pub fn write(all: [Step], names: Sided<Text>, done: Size = 0) -> Text {
  usage = "give the two folders, first the one on {names.left} and then the one on {names.right}."
  var lines: List<Text> = [
    preamble,
    `[ $# -eq 2 ] && [ -d "$1" ] && [ -d "$2" ] && ! [ "$1" -ef "$2" ] || stop ` + quote(usage),
    `left=$1 right=$2`,
  ]

  lines += [""] + places_passed(all[done..]).map(it => "no_link {full_path(it)}")
  for index, step in all[done..] {
    lines += ["", "echo Step {done + index + 1}"] + commands(step)
  }

  lines.join("\n") + "\n\necho Done.\n"
}

// The files and folders that the steps' paths lead through, outermost first. Each is named as it is
// before the first step, which is when the script looks for links.
fn places_passed(all: [Step]) -> List<Place> {
  var passed = Set<Place>(), moves = FolderMoves {}
  for step in all {
    for place in places_acted_on(step) {
      for path in moves.first_names(place).flat_map(it => paths.folders_above(it) + [it]) {
        passed.add(Place { ..place, path: path.trim_suffix("/") })
      }
    }

    if step.verb.is_move() and step.load.is_folder() { moves.add(step) }
  }

  passed.keys()
}

// A folder is moved in one piece, but is copied or deleted file by file.
fn places_acted_on(step: Step) -> List<Place> {
  rests: List<Text> = if step.verb.is_move() { [""] } else { step.paths() }
  rests.flat_map(rest => [step.source(rest), step.target(rest)])
    + step.emptied.map(path => Place { side: step.side, path })
}

// A folder that moves takes its links along, from a name that's then `vacated`.
type FolderMoves { old_names: Map<Place, List<Text>> = Map(), vacated: Set<Place> = Set() }

fn FolderMoves.add(edit self, step: Step) {
  earlier = @first_names(step.source(""))
  @old_names.get_or_insert(folded(step.target("")), []).append(earlier)
  @vacated.add(step.source(""))
}

// Where what's now at a place may have been before the moves.
fn FolderMoves.first_names(self, place: Place) -> List<Text> {
  folders = (paths.folders_above(place.path) + [place.path]).map(path => Place { ..place, path })
  var found = List<Text>()
  if not folders.any(folder => @vacated.has(folder)) { found.push(place.path) }
  for folder in folders {
    for old_name in @old_names.get(folded(folder)) else [] {
      found.push(old_name + place.path.trim_prefix(folder.path))
    }
  }

  found
}

// The disk may ignore capitals, whatever she has said of it.
fn folded(place: Place) -> Place { Place { ..place, path: Casing.ignored.key(place.path) } }

fn commands(step: Step) -> List<Text> {
  var lines = List<Text>()
  for file in step.load.files {
    (from, to) = (full_path(step.source(file.path)), full_path(step.target(file.path)))
    listed = arguments(file.stamp)
    lines += match step.verb {
      :move | :park | :unpark => ["check {from} {listed}"]
      :add => ["check {from} {listed}", "copy {from} {to}"]
      :replace(loser) => ["check {from} {listed}", "replace {from} {to} {arguments(loser)}"]
      :delete => ["delete {from} {listed}"]
    }
  }

  if step.verb.is_move() {
    lines.push("move {full_path(step.source(""))} {full_path(step.target(""))}")
  }

  lines + step.emptied.map(path => "prune {full_path(Place { side: step.side, path })}")
}

// Dates are only as exact as the rougher listing's, so zeros at the end may stand for anything.
fn arguments(stamp: Stamp) -> Text {
  to_the_second = "{stamp.modified}".first_bytes(19)
  "{stamp.size} {to_the_second.trim_suffix("T00:00:00").trim_suffix(":00")}"
}

fn full_path(place: Place) -> Text {
  "\"${place.side.name}\"/{quote(place.path.trim_suffix("/"))}"
}
