// One line of a listing, in any of the layouts that common tools write.
import ./stamps { Date, Stamp }

pub type Order = path_size_date | size_date_path | date_size_path | path_date_size
pub data Layout { separator: Ascii, order: Order }

pub data Line {
  path: Text,
  stamp: Stamp,
  date: Date,
  date_cells: Int,
  // As in a,1,204,2026-01-01, where the path may be "a,1" or the size may be 1,204.
  may_have_split_size: Bool,
  // As in a,ann,5,2026-01-01, where "ann" may be the end of the name or the file's owner.
  may_have_extra_cell: Bool,
}

const separators: [Ascii] = ['\t', ',', ';', '|', ' ']

// The likeliest layouts come first.
pub fn layouts() -> List<Layout> {
  separators.flat_map(separator => Order.all.map(order => Layout { separator, order }))
}

// The size and the date are taken off one end, and the rest is the path. So a path may have the
// separator in it.
pub fn read(text: Str, layout: Layout) -> Line? {
  end: End = if layout.order is :path_size_date | :path_date_size { :back } else { :front }
  is_date_outermost = layout.order is :path_size_date | :date_size_path

  // Between spaces, a day, a time and an offset look like three cells.
  most_date_cells = if layout.separator == ' ' { 3 } else { 1 }
  for date_cells in reverse 1..=most_date_cells {
    counts = if is_date_outermost { (date_cells, 1) } else { (1, date_cells) }
    (outer, rest) = take_cells(text, layout.separator, end, counts.0) else continue
    (inner, path) = take_cells(rest, layout.separator, end, counts.1) else continue
    (date, size_text) = if is_date_outermost { (outer, inner) } else { (inner, outer) }
    size = stamps.read_size(unquoted(size_text.trim()) else continue) else continue
    saved = stamps.read_date(unquoted(date.trim()) else continue) else continue
    may_have_split_size = layout.separator == ','
      and is_date_outermost
      and take_cells(rest, ',', end, 2) is some((longer, _))
      and stamps.read_size(longer) is not none
    stamp = Stamp { size, modified: saved.moment }
    may_have_extra_cell = may_be_two_cells(path, layout)
    return Line {
      path: try unquoted(path),
      stamp,
      date: saved,
      date_cells,
      may_have_split_size,
      may_have_extra_cell,
    }
  }

  none
}

// Many names have spaces, so between those it takes a word that could belong to the cell before.
fn may_be_two_cells(path: Str, layout: Layout) -> Bool {
  if unquoted(path) != path or not path.has(layout.separator) { return false }
  if layout.separator != ' ' { return true }
  word = path.cut(' ').0
  match layout.order {
    :size_date_path => word.lower_ascii() is "am" | "pm" or is_like_time_zone(word)
    :date_size_path => size_units.has(word.lower_ascii())
    :path_size_date | :path_date_size => false
  }
}

const size_units: List<Text> = ["b", "bytes", "kb", "mb", "gb", "tb", "kib", "mib", "gib", "tib"]

// Such as CET, AEDT or +01.
fn is_like_time_zone(word: Str) -> Bool {
  if word.size == 3 and word[0] is '+' | '-' { return word.to_int() is not none }
  word.size is 3 | 4 and word.ends_with("T") and word.bytes.all(byte => byte is 'A'..='Z')
}

type End = front | back

// Returns the cells at one end of the text, and what's left of it.
fn take_cells(text: Str, separator: Ascii, end: End, count: Int) -> (Str, Str)? {
  // Programs write tabs and don't pad, so there a space at the edge of a name is part of it.
  is_padded = separator != '\t'
  whole = if is_padded { text.trim() } else { text }
  var rest = whole
  for _ in 0..count {
    if separator == ',' { rest = past_quotes(rest, end) else rest }
    if not rest.has(separator) { return none }
    rest = if end is :front { try rest.cut(separator).1 } else { rest.cut_last(separator).0 }
    if is_padded { rest = rest.trim() }
  }

  cells = if end is :front { whole.trim_suffix(rest) } else { whole.trim_prefix(rest) }
  (without_separator(cells.trim(), separator, end).trim(), rest)
}

// A comma inside quotes, as in "1,204", doesn't end a cell.
fn past_quotes(text: Str, end: End) -> Str? {
  if end is :front { return (try text.strip_prefix(`"`)).cut('"').1 }
  (try text.strip_suffix(`"`)).cut_last('"').0
}

fn without_separator(cells: Str, separator: Ascii, end: End) -> Str {
  mark = "{Char(separator)}"
  if end is :front { cells.trim_suffix(mark) } else { cells.trim_prefix(mark) }
}

// Returns none for "a","b", which is two cells.
fn unquoted(cell: Str) -> Text? {
  inside = cell.strip_prefix(`"`)?.strip_suffix(`"`) else return cell
  if inside.replace(`""`, "").has('"') { none } else { inside.replace(`""`, `"`) }
}
