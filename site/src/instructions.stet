// A checklist's steps in words, for the screen and for copying.
//
// Changing a word of a step strands saved ticks. They're known by a fingerprint of `numbered`,
// which has every command, route and note. So anyone who's partway through a checklist with that
// word would find it locked, with no steps. The headings and the caution aren't in the fingerprint.
import ./rules/paths
import ./rules/sides { Sided }
import ./rules/steps { Phase, Step }
import ./words

pub table heading(phase: Phase) -> Str {
  :clearing => "Clear the way"
  :moving   => "Move and rename"
  :copying  => "Copy across"
  :deleting => "Delete what's left"
}

pub fn command(step: Step, names: Sided<Text>) -> Text {
  here = names.at(step.side)
  there = names.at(step.side.other())
  thing = if step.load.is_folder() { "folder" } else { "file" }
  is_rename = paths.parent(step.load.from) == paths.parent(step.load.to)
  has_left_out = not step.load.left_out.is_empty()
  match step.verb {
    :move if is_rename => "Rename a {thing} on {here}"
    :move => "Move a {thing} on {here}"
    :park => "Move a {thing} to a temporary name on {here}"
    :unpark => "Move a {thing} to its final name on {here}"
    :add if has_left_out => "Copy all but the left-out files in a folder from {there} to {here}"
    :add => "Copy a {thing} from {there} to {here}"
    :replace(_) => "Copy a {thing} from {there} over the one on {here}"
    :delete if has_left_out => "Delete all but the left-out files in a folder on {here}"
    :delete if step.load.is_folder() => "Delete the listed files in a folder on {here}"
    :delete => "Delete a file on {here}"
  }
}

pub fn route(step: Step) -> Text {
  if not step.verb.is_move() { return step.load.from }

  // Without this mark, two Hebrew or Arabic names are drawn on the wrong sides of the arrow.
  mark = if step.load.from.chars.any(c => is_right_to_left(c)) { "\u{200e}" } else { "" }
  "{step.load.from} {mark}→ {step.load.to}"
}

fn is_right_to_left(c: Char) -> Bool {
  Int(c) is 0x590..=0x8ff | 0xfb1d..=0xfdff | 0xfe70..=0xfefc | 0x10800..=0x10fff
    | 0x1e800..=0x1efff
}

pub fn note(step: Step) -> Text {
  var sentences = List<Text>()
  files = step.load.files
  if step.load.is_folder() {
    sentences.push("{words.files(files.size)}, {words.total_size(files)}.")
  }

  if not step.load.left_out.is_empty() { sentences.push(about_left_out(step)) }

  if step.phase is :clearing {
    sentences.push("This goes first, as it's in a later step's way.")
  }

  if step.replaces_newer {
    sentences.push("The version that's replaced is the newer one.")
  }

  for folder in step.emptied {
    if not step.emptied.has(paths.parent(folder)) {
      sentences.push("Then remove {folder}, which has no files left.")
    }
  }

  sentences.join(" ")
}

// It has the patterns, since a printed checklist is followed without the list.
fn about_left_out(step: Step) -> Text {
  patterns = Set.of(step.load.left_out.values()).keys().map(it => "“{it}”").join(" or ")
  files = "{words.files(step.load.left_out.size)} left out by {patterns}"
  if step.verb.is_move() { "It takes along {files}." } else { "Skip {files}." }
}

// What she needs to know before she copies anything by hand.
pub fn caution(all: [Step]) -> Text? {
  if not all.any(step => step.verb.is_copy()) { return none }
  "If a copy fails or is interrupted, delete any half-copied file. "
    + "A new listing could take it for the newer version."
}

pub fn as_text(all: [Step], names: Sided<Text>) -> Text {
  var text = "Do these in order, and make any folder that's missing as you go.\n"
  if caution(all) is some(sentences) { text.add("{sentences}\n") }
  text + numbered(all, names)
}

pub fn numbered(all: [Step], names: Sided<Text>) -> Text {
  var text = ""
  for index, step in all {
    text.add("\n[ ] {index + 1}. {command(step, names)}\n    {route(step)}\n")
    if note(step) != "" { text.add("    {note(step)}\n") }
  }

  text
}
