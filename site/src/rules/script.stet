// A checklist as a shell script. Beyond POSIX, it needs a `date` that has -r.
import shlex { quote }
import ./sides { Side, Sided }
import ./stamps { Stamp }
import ./steps { Step }

const preamble: Str = embed "script_preamble.sh"

// It leaves out the first `done` steps, which she has done by hand.
pub fn write(all: [Step], names: Sided<Text>, done: Size = 0) -> Text {
  usage = "give the two folders, first the one on {names.left} and then the one on {names.right}."
  var lines: List<Text> = [
    preamble,
    `[ $# -eq 2 ] && [ -d "$1" ] && [ -d "$2" ] && ! [ "$1" -ef "$2" ] || stop ` + quote(usage),
    `left=$1 right=$2`,
  ]

  for index, step in all[done..] {
    lines += ["", "echo Step {done + index + 1}"] + commands(step)
  }

  lines.join("\n") + "\n\necho Done.\n"
}

fn commands(step: Step) -> List<Text> {
  var lines = List<Text>()
  for file in step.load.files {
    from = full_path(step.source_side(), step.load.from + file.path)
    to = full_path(step.side, step.load.to + file.path)
    listed = arguments(file.stamp)
    lines += match step.verb {
      :move | :park | :unpark => ["check {from} {listed}"]
      :add => ["check {from} {listed}", "copy {from} {to}"]
      :replace(loser) => [
        "check {from} {listed}",
        "delete {to} {arguments(loser)}",
        "copy {from} {to}",
      ]
      :delete => ["delete {from} {listed}"]
    }
  }

  if step.verb.is_move() {
    lines.push(
      "move {full_path(step.side, step.load.source())} {full_path(step.side, step.load.target())}"
    )
  }

  lines + step.emptied.map(folder => "prune {full_path(step.side, folder)}")
}

// Dates are only as exact as the rougher listing's, so zeros at the end may stand for anything.
fn arguments(stamp: Stamp) -> Text {
  to_the_second = "{stamp.modified}".first_bytes(19)
  "{stamp.size} {to_the_second.trim_suffix("T00:00:00").trim_suffix(":00")}"
}

fn full_path(side: Side, path: Str) -> Text { "\"${side.name}\"/{quote(path)}" }
