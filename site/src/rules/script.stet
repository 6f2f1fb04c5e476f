// A checklist as a shell script. Beyond POSIX, it needs mktemp, and a `date` that has -r.
import shlex { quote }
import ./names { Casing }
import ./paths
import ./sides { Place, Side, Sided }
import ./stamps { Stamp }
import ./steps { Step }

const preamble: Str = embed "script_preamble.sh"

// It leaves out the first `done` steps, which she has done by hand.
pub fn write(all: [Step], names: Sided<Text>, done: Size = 0) -> Text {
  usage = "give the two folders, first the one on {names.left} and then the one on {names.right}."
  var lines: List<Text> = [
    preamble,
    `[ $# -eq 2 ] && [ -d "$1" ] && [ -d "$2" ] && ! [ "$1" -ef "$2" ] || stop ` + quote(usage),
    `left=$1 right=$2`,
  ]

  lines += [""] + places_passed(all[done..]).map(it => "no_link {full_path(it.side, it.path)}")
  for index, step in all[done..] {
    lines += ["", "echo Step {done + index + 1}"] + commands(step)
  }

  lines.join("\n") + "\n\necho Done.\n"
}

// The files and folders that the steps' paths lead through, outermost first. A folder that moves
// takes its links along, so what's under its new name is looked for under its old ones too.
fn places_passed(all: [Step]) -> List<Place> {
  var passed = Set<Place>(), old_names = Map<Place, List<Text>>()
  for step in all {
    from = Place { side: step.source_side(), path: step.load.from }
    to = Place { side: step.side, path: step.load.to }
    for place in [from, to] + step.emptied.map(path => Place { side: step.side, path }) {
      for path in names_so_far(place, old_names).flat_map(it => paths.folders_above(it) + [it]) {
        passed.add(Place { ..place, path: path.trim_suffix("/") })
      }
    }

    if step.verb.is_move() and step.load.is_folder() {
      earlier = names_so_far(from, old_names)
      old_names.get_or_insert(folded(to), []).append(earlier)
    }
  }

  passed.keys()
}

fn names_so_far(place: Place, old_names: Map<Place, List<Text>>) -> List<Text> {
  var found: List<Text> = [place.path]
  for folder in paths.folders_above(place.path) + [place.path] {
    for old_name in old_names.get(folded(Place { ..place, path: folder })) else [] {
      found.push(old_name + place.path.trim_prefix(folder))
    }
  }

  found
}

// The disk may ignore capitals, whatever she has said of it.
fn folded(place: Place) -> Place { Place { ..place, path: Casing.ignored.key(place.path) } }

fn commands(step: Step) -> List<Text> {
  var lines = List<Text>()
  for file in step.load.files {
    from = full_path(step.source_side(), step.load.from + file.path)
    to = full_path(step.side, step.load.to + file.path)
    listed = arguments(file.stamp)
    lines += match step.verb {
      :move | :park | :unpark => ["check {from} {listed}"]
      :add => ["check {from} {listed}", "copy {from} {to}"]
      :replace(loser) => ["check {from} {listed}", "replace {from} {to} {arguments(loser)}"]
      :delete => ["delete {from} {listed}"]
    }
  }

  if step.verb.is_move() {
    lines.push(
      "move {full_path(step.side, step.load.source())} {full_path(step.side, step.load.target())}"
    )
  }

  lines + step.emptied.map(folder => "prune {full_path(step.side, folder)}")
}

// Dates are only as exact as the rougher listing's, so zeros at the end may stand for anything.
fn arguments(stamp: Stamp) -> Text {
  to_the_second = "{stamp.modified}".first_bytes(19)
  "{stamp.size} {to_the_second.trim_suffix("T00:00:00").trim_suffix(":00")}"
}

fn full_path(side: Side, path: Str) -> Text { "\"${side.name}\"/{quote(path)}" }
