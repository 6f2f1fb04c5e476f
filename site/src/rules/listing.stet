// Reads a pasted listing. A line that can't be read is never skipped in silence, because its file
// would then seem to be missing, and could be overwritten or have its twin deleted.
import ./lines { Layout, Line }
import ./paths
import ./stamps { Precision, Stamp }

pub type Files = Map<Text, Stamp>

pub table Fault | message: Str {
  unreadable    | "needs a path, a size in bytes and a date such as 2026-12-31"
  unsafe_path   | "has a path that leads outside the folder, or has a control character"
  repeated      | "lists a file for the second time"
  also_folder   | "lists a folder as a file. Remove it, or end its path with a slash"
}

pub data Problem { key line: Size, fault: Fault }

// `root` is the folder that was taken off the front of full paths, if the listing has those.
pub data Listing { files: Files, problems: List<Problem>, precision: Precision, root: Text }

pub fn Listing.is_ready(self) -> Bool { @problems.is_empty() and not @files.is_empty() }

pub fn read(text: Str) -> Listing {
  (entries, unread) = read_lines(text)
  root = shared_root(entries.map((_, line) => line.path))
  found = Map.of_pairs(entries.map((number, line) => (number, relative_path(line.path, root))))
  folders = paths.count_by_folder(found.filter_map((_, path) => path))

  var files = Files()
  var problems = unread.map(line => Problem { line, fault: :unreadable })
  for line, entry in entries {
    match found[line] {
      none => problems.push(Problem { line, fault: :unsafe_path })
      some(path) if files.has(path) => problems.push(Problem { line, fault: :repeated })
      some(path) if folders.has("{path}/") => problems.push(Problem { line, fault: :also_folder })
      some(path) => files[path] = entry.stamp
    }
  }

  problems.sort_by(problem => problem.line)
  precision = entries.values().min_by(line => line.precision.ms)?.precision else :second
  Listing { files, problems, precision, root }
}

// Its files, with dates that are no more exact than the other listing's, so that they can be equal.
pub fn Listing.comparable_with(self, other: Listing) -> Files {
  Map.of_pairs(@files.map((path, stamp) => (path, stamp.rounded_down(other.precision))))
}

// Returns the lines that list files, by their numbers, and the numbers of those that didn't read.
fn read_lines(text: Str) -> (Map<Size, Line>, List<Size>) {
  rows = text.trim_prefix("\u{feff}").lines()
  layout = best_layout(rows)
  var entries = Map<Size, Line>(), unread = List<Size>()
  for index, row in rows {
    if lines.read(row, layout) is some(line) {
      entries[index + 1] = line
    } else if not (row.is_blank() or (entries.is_empty() and is_header(row))) {
      unread.push(index + 1)
    }
  }

  // Where paths have forward slashes, a backslash is just part of a name.
  if not entries.any((_, line) => line.path.has('/')) {
    for _, edit line in entries { line.path = line.path.replace(`\`, "/") }
  }

  entries.retain((_, line) => not line.path.ends_with("/"))
  (entries, unread)
}

// One layout serves the whole listing, so that a file named "2024" isn't taken for a size.
fn best_layout(rows: [Str]) -> Layout {
  filled = rows.filter(row => not row.is_blank())
  sample = filled.first_items(20)
  layouts = lines.layouts()
  layouts.min_by(layout => sample.count(row => lines.read(row, layout) is none))
    else panic("there are layouts")
}

fn is_header(row: Str) -> Bool {
  words = row.lower_ascii()
  names_size = ["size", "length", "bytes"].any(word => words.contains(word))
  names_size and not row.bytes.any(byte => byte.is_digit())
}

fn is_absolute(path: Str) -> Bool { path.starts_with("/") or path.find_bytes(":/") == 1 }

// The deepest folder that holds all the paths, if they're full ones.
fn shared_root(all: [Text]) -> Text {
  var shared: Str = all.first() else return ""
  for path in all { shared = shared.first_bytes(shared.common_prefix(path).size) }
  if is_absolute(shared) { "{shared.cut_last('/').0}/" } else { "" }
}

fn relative_path(written: Str, root: Str) -> Text? {
  path = written.trim_prefix(root)
  parts = path.split('/').list().filter(part => part is not ("" | "."))
  if parts.is_empty() or parts.has("..") or is_absolute(path) or path.has_controls() { return none }
  parts.join("/")
}
