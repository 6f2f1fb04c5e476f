import random
import shlex
import time
import ../by_hand
import ../instructions
import ./both_listings
import ./checklist
import ./choices { Choice }
import ./exclusions
import ./helpers
import ./listing { Files }
import ./model_disk { Disk }
import ./samples { Sample }
import ./sides { Side }

// test/real_folders.sh calls this too, with listings of real folders.
fn script_for(
  left: Str,
  right: Str,
  everything: Choice = helpers.left_wins,
  list: Str = "",
) -> Text {
  listings = Sided { left: listing.read(left), right: listing.read(right) }
  left_out = both_listings.left_out_of(listings, exclusions.read(list))
  files = both_listings.to_compare(listings, left_out)
  settled =
    helpers.settled(files, [("", everything), ("theirs/", helpers.right_wins)], left_out: left_out)
  all = checklist.write(files, settled) else panic("the rehearsal failed")
  write(all, Sided.by(side => copy listings.at(side).as_listed), by_hand.titles)
}

const k = "k 1 2026-01-01"

test "a file's name can't run as a command" {
  text = script_for("$(reboot) 1 2026-01-01\n{k}", k)
  expect text.contains(`copy "$left"/'$(reboot)' "$right"/'$(reboot)'`)
}

test "a file's date is checked as exactly as it's known" {
  date = each("2026-03-04", "2026-03-04T09:00", "2026-03-04T00:05", "2026-03-04T00:00:07")
  expect script_for("a 1 {date}\nk 1 {date}", "k 1 {date}").contains("check \"$left\"/a 1 {date}\n")
}

// A shell would take each of these for something else, if it weren't quoted.
const awkward_parts: List<Text> = ["-rf", `it's "$HOME" `, "-RF", `*;é\n$(x)&`]

fn in_quotes(text: Str) -> Text { "'{text.replace("'", `'\''`)}'" }

// Commands that make a folder with these files. Their contents differ wherever their stamps do.
// Starting programs is most of a trial's time, so there's one mkdir, and one touch for each date.
fn commands_to_make(folder: Str, files: Files) -> List<Text> {
  inner = paths.count_by_folder(files.keys()).keys().map(path => "{folder}/{in_quotes(path)}")
  var lines: List<Text> = ["mkdir -p {folder} {inner.join(" ")}"]
  var by_date = Map<Text, List<Text>>()
  for path, stamp in files {
    file = "{folder}/{in_quotes(path)}"
    contents = "{time.date(stamp.modified).day}".repeat(stamp.size)
    lines.push("printf %s '{contents}' > {file}")
    by_date.get_or_insert("{stamp.modified}", []).push(file)
  }

  lines + by_date.map((date, dated) => "touch -d {date} {dated.join(" ")}")
}

fn script_of(sample: Sample, done: Size = 0) -> Text {
  write(sample.steps, helpers.as_listed(sample.files), by_hand.titles, done: done)
}

// For test/trials.sh. Each trial makes two folders, and the two that the final tree promises, and
// has the script that should turn the former into the latter.
fn trials(seed: u32, rounds: Int, list: Str = "") -> Text {
  var lines = List<Text>()
  for number, sample in samples.generate(seed, rounds, parts: awkward_parts, list: list) {
    // In every other trial, she has done half of the steps by hand.
    done = number % 2 * sample.steps.size / 2
    var disks = copy sample.disks
    _ = by_hand.follow(edit disks, instructions.as_text(sample.steps[..done], by_hand.titles))

    lines.push("begin_trial {number} {sample.settled.casing.name}")
    for side in Side.all {
      lines += commands_to_make(side.name, disks.at(side).files())
      lines += commands_to_make("promised-{side.name}", sample.outcome(side))
    }

    lines.push("check_script {in_quotes(script_of(sample, done: done))}")
  }

  lines.join("\n")
}

test "the trials on real folders have every command" {
  text = trials(1, 20)
  command = each("check", "move", "copy", "replace", "delete", "prune")
  expect text.contains("\n{command} \"${each("left", "right")}\"/")
}

test "a link is looked for where it is before its folder moves" {
  text = script_for(
    "x/a 1 2026-01-01\ny/a 2 2026-01-01\n{each("x", "X")}/lib/new 3 2026-01-01",
    "x/a 2 2026-01-01\ny/a 1 2026-01-01",
  )

  expect text.contains(`move "$right"/y "$right"/x`)
  expect text.cut_text("echo Step 1").0.contains("no_link \"$right\"/y/lib\n")
  expect not text.contains("no_link \"$right\"/x/lib\n")
}

// The words of each command that follows the preamble. A path is like $left/a/b.
fn commands_in(script: Str) -> List<List<Text>> {
  script.trim_prefix(preamble).lines().map(line => shlex.split(line) else panic("a quote is open"))
}

// Whether a command acts on a link, or through it. The link goes along with any folder that moves.
fn reaches(all: [List<Text>], link: Str, disk: Disk) -> Bool {
  var inside = disk.fold("{link}/")
  for command in all {
    acted_on = match command {
      ["copy" | "replace" | "move", from, to, ..] => [from, to].map(it => disk.fold("{it}/"))
      ["delete" | "prune", path, ..] => [path].map(it => disk.fold("{it}/"))
      else => continue
    }

    if acted_on.any(path => path.starts_with(inside)) { return true }
    if command[0] == "move" and inside.starts_with(acted_on[0]) {
      inside = acted_on[1] + inside.trim_prefix(acted_on[0])
    }
  }

  false
}

test "a link stops the script just if a command would reach it, wherever it is" (seed: u32) {
  set_time_limit(120s)
  parts: List<Text> = ["a", "b", "c", each("A", "d")]
  for sample in samples.generate(seed, 2, parts: parts, list: each("", "c")) {
    all = commands_in(script_of(sample))
    for side in Side.all {
      disk = sample.disks.at(side)
      looked_at = all.filter(it => it.first() == "no_link").map(it => disk.fold(it[1]))
      folders = disk.entries.filter(it => it.stamp is none).map(it => "{it.path}/") + [""]
      for link in folders.flat_map(folder => parts.map(name => "${side.name}/{folder}{name}")) {
        if reaches(all, link, disk) {
          expect looked_at.has(disk.fold(link))
        } else {
          // It can't know whether the disk takes a name with other capitals for the link's.
          expect parts.has("A") or not looked_at.has(link)
        }
      }
    }
  }
}

const times: List<Text> = [
  "", "T00:00", "T00:00Z", "T00:00:00", "T00:00:00Z", "T09:05", "T09:05:00Z", "T09:05:07",
]

test "each file is checked for the date on its own line, wherever it has moved" (seed: u32) {
  set_time_limit(120s)
  var rng = random.new(seed)
  for sample in samples.generate(seed, 2) {
    // The size and date that each file's line gives, by where the file is.
    var lines = Map<Text, List<Text>>(), listings = Sided<Text> { left: "", right: "" }
    for side in Side.all {
      choices = 1 + rng.below(times.size)
      for path, stamp in sample.files.at(side) {
        date = "{time.date(stamp.modified)}{times[rng.below(choices)]}"
        lines["${side.name}/{path}"] = ["{stamp.size}", date]
        listings.at(side).add("{path}\t{stamp.size}\t{date}\n")
      }
    }

    everything = [helpers.left_wins, helpers.right_wins, helpers.as_on_left][rng.below(3)]
    for command in commands_in(script_for(listings.left, listings.right, everything: everything)) {
      match command {
        ["check" | "delete", path, size, date] | ["replace", _, path, size, date] =>
          expect lines.get(path) == [size, date]
        ["move", from, to] => for path in lines.keys()
            .filter(it => "{it}/".starts_with("{from}/")) {
          lines[to + path.trim_prefix(from)] = lines.swap_remove(path) else panic("it's there")
        }
        else => {}
      }
    }
  }
}
