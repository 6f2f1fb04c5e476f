// A checklist as a POSIX shell script.
import shlex { quote }
import ./sides { Side, Sided }
import ./steps { Step }

const preamble: Str = embed "script_preamble.sh"

// It leaves out the first `done` steps, which she has done by hand.
pub fn write(all: [Step], names: Sided<Text>, done: Size = 0) -> Text {
  usage = "give the two folders, first the one on {names.left} and then the one on {names.right}."
  var lines: List<Text> = [
    preamble,
    `[ $# -eq 2 ] && [ -d "$1" ] && [ -d "$2" ] && ! [ "$1" -ef "$2" ] || stop ` + quote(usage),
    `left=$1 right=$2`,
  ]

  for index, step in all[done..] {
    lines += ["", "echo Step {done + index + 1}"] + commands(step)
  }

  lines.join("\n") + "\n\necho Done.\n"
}

fn commands(step: Step) -> List<Text> {
  var lines = List<Text>()
  for file in step.load.files {
    from = full_path(step.source_side(), step.load.from + file.path)
    to = full_path(step.side, step.load.to + file.path)
    size = file.stamp.size
    lines += match step.verb {
      :move | :park | :unpark => ["check {from} {size}"]
      :add => ["check {from} {size}", "copy {from} {to}"]
      :replace(loser) => ["check {from} {size}", "delete {to} {loser.size}", "copy {from} {to}"]
      :delete => ["delete {from} {size}"]
    }
  }

  if step.verb.is_move() {
    lines.push(
      "move {full_path(step.side, step.load.source())} {full_path(step.side, step.load.target())}"
    )
  }

  lines + step.emptied.map(folder => "prune {full_path(step.side, folder)}")
}

fn full_path(side: Side, path: Str) -> Text { "\"${side.name}\"/{quote(path)}" }
