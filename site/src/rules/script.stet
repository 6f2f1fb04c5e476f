// A checklist as a shell script. Beyond POSIX, it needs mktemp, and a `date` that has -r.
import shlex { quote }
import ./listing { AsListed }
import ./names { Casing }
import ./paths
import ./sides { Place, Sided }
import ./stamps { Date, Precision }
import ./steps { Load, Step }

const preamble: Str = embed "script_preamble.sh"

// It skips the first `done` steps, which she has done by hand.
pub fn write(all: [Step], as_listed: Sided<AsListed>, names: Sided<Text>, done: Size = 0) -> Text {
  usage = "give the two folders, first the one on {names.left} and then the one on {names.right}."
  var lines: List<Text> = [
    preamble,
    `[ $# -eq 2 ] && [ -d "$1" ] && [ -d "$2" ] && ! [ "$1" -ef "$2" ] || stop ` + quote(usage),
    `left=$1 right=$2`,
  ]

  lines += [""] + places_passed(all[done..]).map(it => "no_link {full_path(it)}")
  var own_lines = copy as_listed
  for index, step in all {
    if index >= done {
      lines += ["", "echo Step {index + 1}"] + commands(step, own_lines)
    }

    if step.verb.is_move() { follow_move(edit own_lines.at(step.side), step.load) }
  }

  lines.join("\n") + "\n\necho Done.\n"
}

// The files and folders that the steps' paths lead through, outermost first. Each is named as it is
// before the first step, which is when the script looks for links.
fn places_passed(all: [Step]) -> List<Place> {
  var passed = Set<Place>(), moves = FolderMoves {}
  for step in all {
    for place in places_acted_on(step) {
      for path in moves.first_names(place).flat_map(it => paths.folders_above(it) + [it]) {
        passed.add(Place { ..place, path: path.trim_suffix("/") })
      }
    }

    if step.verb.is_move() and step.load.is_folder() { moves.add(step) }
  }

  passed.keys()
}

// A folder is moved in one piece, but is copied or deleted file by file.
fn places_acted_on(step: Step) -> List<Place> {
  rests: List<Text> = if step.verb.is_move() { [""] } else { step.paths() }
  rests.flat_map(rest => [step.source(rest), step.target(rest)])
    + step.emptied.map(path => Place { side: step.side, path })
}

// A folder that moves takes its links along, from a name that's then `vacated`.
type FolderMoves { old_names: Map<Place, List<Text>> = Map(), vacated: Set<Place> = Set() }

fn FolderMoves.add(edit self, step: Step) {
  earlier = @first_names(step.source(""))
  @old_names.get_or_insert(folded(step.target("")), []).append(earlier)
  @vacated.add(step.source(""))
}

// Where what's now at a place may have been before the moves.
fn FolderMoves.first_names(self, place: Place) -> List<Text> {
  folders = (paths.folders_above(place.path) + [place.path]).map(path => Place { ..place, path })
  var found = List<Text>()
  if not folders.any(folder => @vacated.has(folder)) { found.push(place.path) }
  for folder in folders {
    for old_name in @old_names.get(folded(folder)) else [] {
      found.push(old_name + place.path.trim_prefix(folder.path))
    }
  }

  found
}

// The disk may ignore capitals, whatever she has said of it.
fn folded(place: Place) -> Place { Place { ..place, path: Casing.ignored.key(place.path) } }

// A file's line goes with it, so that a later step finds it under the file's new path.
fn follow_move(edit own_lines: AsListed, load: Load) {
  for file in load.files {
    line = own_lines.swap_remove(load.from + file.path) else panic("only listed files move")
    own_lines[load.to + file.path] = line
  }
}

// A stamp's date may be rounded to suit the other listing, so a file's is taken from its own line.
fn commands(step: Step, own_lines: Sided<AsListed>) -> List<Text> {
  var lines = List<Text>()
  for file in step.load.files {
    (source, target) = (step.source(file.path), step.target(file.path))
    (from, to) = (full_path(source), full_path(target))
    listed = arguments(file.stamp.size, own_lines.at(source.side)[source.path].date)
    lines += match step.verb {
      :move | :park | :unpark => ["check {from} {listed}"]
      :add => ["check {from} {listed}", "copy {from} {to}"]
      :replace(loser) => [
        "check {from} {listed}",
        "replace {from} {to} {arguments(loser.size, own_lines.at(target.side)[target.path].date)}",
      ]
      :delete => ["delete {from} {listed}"]
    }
  }

  if step.verb.is_move() {
    lines.push("move {full_path(step.source(""))} {full_path(step.target(""))}")
  }

  lines + step.emptied.map(path => "prune {full_path(Place { side: step.side, path })}")
}

fn arguments(size: Size, date: Date) -> Text {
  given = "{date.moment}".first_bytes(written_size(date.precision))
  "{size} {given}{if date.has_zone { "Z" } else { "" }}"
}

table written_size(precision: Precision) -> Size {
  :day    => "2026-12-31".size
  :minute => "2026-12-31T09:30".size
  :second => "2026-12-31T09:30:00".size
}

fn full_path(place: Place) -> Text {
  "\"${place.side.name}\"/{quote(place.path.trim_suffix("/"))}"
}
