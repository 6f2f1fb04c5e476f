// Reads a pasted listing. A line that can't be read is never skipped in silence, because its file
// would then seem to be missing, and could be overwritten or have its twin deleted.
import ./lines { Layout, Line }
import ./paths
import ./stamps { Date, Stamp }

pub type Files = Map<Text, Stamp>

// What a file's own line says. Its stamp may be rounded to suit the other listing, and this isn't.
pub data Listed { root: Text, date: Date }
pub type AsListed = Map<Text, Listed>

pub table Fault | message: Str {
  unreadable    | "needs a path, a size in bytes and a date such as 2026-12-31"
  unsafe_path   | "has a path that leads outside the folder, or has a control character"
  repeated      | "lists a file for the second time"
  also_folder   | "lists a folder as a file. Remove it, or end its path with a slash"
  mixed_slashes | "has backslashes, but other lines have forward slashes. Use one kind"
  extra_column  | `seems to have more than a path, a size in bytes and a 24-hour date. If not, put its path in quotes`
  ambiguous     | `could be read in two ways. Write its date as the other lines do, and its path as "./name"`
}

pub data Problem { key line: Size, fault: Fault }

// `root` is the folder that was taken off the front of full paths, if the listing has those.
// `roots` has each folder that it could be.
pub data Listing {
  files: Files,
  as_listed: AsListed,
  problems: List<Problem>,
  root: Text,
  roots: List<Text>,
}

pub fn Listing.is_ready(self) -> Bool { @problems.is_empty() and not @files.is_empty() }

// `picked` is the root that she wants, which only counts if it holds every path.
pub fn read(text: Str, picked: Text = "") -> Listing {
  // Each row that isn't passed over gives one file or one problem, and nothing else does.
  claim every index, row in read_rows(text) {
    is_accounted_for(row, index + 1, result.root, result.files, result.problems)
  }

  claim result.files.size + result.problems.size
    == read_rows(text).count(row => row is not :passed_over)

  claim result.root == if result.roots.has(picked) { picked } else { result.roots.last() else "" }

  rows = read_rows(text)
  entries = rows.filter_map(row => row.line())
  roots = possible_roots(shared_root(entries.map(line => line.path)))
  root = if roots.has(picked) { picked } else { roots.last() else "" }
  found = rows.map(row => row.path(root))
  folders = paths.count_by_folder(found.filter_map(path => path))

  var files = Files(), as_listed = AsListed(), problems = List<Problem>()
  for index, row in rows {
    invariant every i in 0..index { is_accounted_for(rows[i], i + 1, root, files, problems) }
    invariant files.size + problems.size == rows[..index].count(it => it is not :passed_over)

    line = index + 1
    match row {
      :passed_over => {}
      :faulty(fault) => problems.push(Problem { line, fault })
      :file(entry) => match found[index] {
        none => problems.push(Problem { line, fault: :unsafe_path })
        some(path) if files.has(path) => problems.push(Problem { line, fault: :repeated })
        some(path) if folders.has("{path}/") => problems.push(Problem { line, fault: :also_folder })
        some(path) => {
          files[path] = entry.stamp
          as_listed[path] = Listed { root, date: entry.date }
        }
      }
    }
  }

  Listing { files, as_listed, problems, root, roots }
}

spec fn is_accounted_for(
  row: Row,
  number: Int,
  root: Text,
  files: Files,
  problems: [Problem],
) -> Bool {
  row is :passed_over
    or (row is :file(line) and row.path(root) is some(path) and files.get(path) == line.stamp)
    or any problem in problems { problem.line == number }
}

// What one line of the text comes to.
type Row = passed_over | faulty(Fault) | file(Line)

fn Row.line(self) -> Line? {
  if self is :file(line) { line } else { none }
}

fn Row.path(self, root: Str) -> Text? {
  if self is :file(line) { relative_path(line.path, root) } else { none }
}

fn split(text: Str) -> List<Str> { text.trim_prefix("\u{feff}").lines() }

fn read_rows(text: Str) -> List<Row> {
  claim result.size == split(text).size
  claim every index, row in result {
    if row is :passed_over { lists_no_file(split(text), index) }
  }

  rows = split(text)
  (layout, rivals) = best_layouts(rows)
  parsed = rows.map(row => lines.read(row, layout))
  style = Style(layout, rivals, parsed.filter_map(line => line))
  first = rows.find_where(row => not row.is_blank())
  List.filled_by(rows.size, index => match parsed[index] {
    some(line) => style.row_for(rows[index], line)
    none if rows[index].is_blank() or (first == index and is_header(rows[index])) => :passed_over
    none => :faulty(:unreadable)
  })
}

// The row is blank, is a header above all the others, or lists a folder.
spec fn lists_no_file(rows: [Str], index: Int) -> Bool {
  require 0 <= index < rows.size

  rows[index].is_blank()
    or (is_header(rows[index]) and every above in 0..index { rows[above].is_blank() })
    or any layout: Layout {
      lines.read(rows[index], layout) is some(line)
        and (line.path.ends_with("/") or line.path.ends_with(`\`))
    }
}

// How a listing is written, going by all of its lines. `rivals` are other layouts that fit as well.
type Style {
  layout: Layout,
  rivals: List<Layout>,
  has_slashes: Bool,
  has_extra_column: Bool,
  usual_date_cells: Int,
}

fn Style.new(layout: Layout, rivals: List<Layout>, all: [Line]) -> Style {
  has_slashes = all.any(line => line.path.trim_suffix("/").has('/'))
  has_extra_column = all.count(line => line.may_have_extra_cell) * 2 > all.size
  usual_date_cells = [1, 2, 3].max_by(cells => all.count(line => line.date_cells == cells))
    else panic("there are three")
  Style { layout, rivals, has_slashes, has_extra_column, usual_date_cells }
}

fn Style.row_for(self, text: Str, line: Line) -> Row {
  if line.path.ends_with("/") { return :passed_over }
  if @is_ambiguous(text, line) { return :faulty(:ambiguous) }
  if @has_extra_column and line.may_have_extra_cell { return :faulty(:extra_column) }

  // In a path that has forward slashes, a backslash is just part of a name.
  if line.path.has('/') or not line.path.has('\\') { return :file(line) }
  if @has_slashes { return :faulty(:mixed_slashes) }
  if line.path.ends_with(`\`) { return :passed_over }
  :file(Line { ..line, path: line.path.replace(`\`, "/") })
}

fn Style.is_ambiguous(self, text: Str, line: Line) -> Bool {
  // A date may swallow the start of a name that follows it, as in "09:05 Z report.pdf".
  can_swallow = @layout == Layout { separator: ' ', order: :size_date_path }
  line.may_have_split_size
    or (can_swallow and line.date_cells != @usual_date_cells)
    or @rivals.any(rival => lines.read(text, rival) is some(other) and other.path != line.path)
}

// One layout serves the whole listing, so that a file named "2024" isn't taken for a size. This
// also returns any other orders of the columns that fit just as well.
fn best_layouts(rows: [Str]) -> (Layout, List<Layout>) {
  filled = rows.filter(row => not row.is_blank())
  sample = filled.first_items(20)
  layouts = lines.layouts()
  best = layouts.min_by(layout => sample.count(row => lines.read(row, layout) is none))
    else panic("there are layouts")
  rivals = layouts.filter(other => {
    other != best
      and other.separator == best.separator
      and rows.all(row => lines.read(row, other) is not none or lines.read(row, best) is none)
  })

  (best, rivals)
}

const column_titles: List<List<Text>> = [
  ["path", "name", "file"],
  ["size", "length", "bytes"],
  ["date", "mtime", "time", "modified", "changed"],
]

const other_header_words: List<Text> = ["full", "relative", "last", "write", "stamp", "utc", "in"]
const header_marks = ascii_set("\t,;| \"()_-")

// A header has a title for each column, and nothing else. Anything more might be a file's name, or
// a complaint from the program that made the listing.
fn is_header(row: Str) -> Bool {
  var rest = row.lower_ascii()
  if not column_titles.all(titles => titles.any(title => rest.contains(title))) { return false }
  for word in column_titles.flatten() + other_header_words { rest = rest.replace(word, " ") }
  rest.bytes.all(byte => header_marks.has(byte))
}

fn is_absolute(path: Str) -> Bool { path.starts_with("/") or path.find_bytes(":/") == 1 }

// The deepest folder that holds all the paths, if they're full ones.
fn shared_root(all: [Text]) -> Text {
  var shared: Str = all.first() else return ""
  for path in all { shared = shared.first_bytes(shared.common_prefix(path).size) }
  if is_absolute(shared) { "{shared.cut_last('/').0}/" } else { "" }
}

// Outermost first. A folder isn't offered if the paths couldn't be read from it, as with "/" for
// "//nas/work/".
fn possible_roots(shared: Text) -> List<Text> {
  if shared == "" { return [] }
  paths.folders_above(shared).filter(it => relative_path("{shared}file", it) is not none) + [shared]
}

fn relative_path(written: Str, root: Str) -> Text? {
  path = written.trim_prefix(root)
  parts = path.split('/').list().filter(part => part is not ("" | "."))
  if parts.is_empty() or parts.has("..") or is_absolute(path) or path.has_controls() { return none }
  parts.join("/")
}
