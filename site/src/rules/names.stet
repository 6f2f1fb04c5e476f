// Which names are taken on a disk. Most disks take README and Readme to be the same name, and none
// lets a file share its name with a folder.
import json { Json }
import unicode
import ./paths

// Whether the disks tell capitals from small letters.
pub type Casing = ignored | respected
pub Casing is Json

// Two paths are the same place on such a disk if they have the same key. A disk that ignores
// capitals may also ignore whether an accent is a character of its own.
pub fn Casing.key(self, path: Str) -> Text {
  if self is :respected { return path }
  if path.bytes.all(byte => byte < 128) { return path.lower_ascii() }
  unicode.nfc(unicode.fold_full(unicode.nfd(path)))
}

// For each key, the number of files that are at it or in it.
pub type Names { casing: Casing, counts: Map<Text, Int> }

pub fn Names.new(casing: Casing, files: [Text]) -> Names {
  var names = Names { casing, counts: Map() }
  for file in files { names.add(file) }
  names
}

pub fn Names.add(edit self, file: Str) { @change(file, 1) }
pub fn Names.remove(edit self, file: Str) { @change(file, -1) }

fn Names.change(edit self, file: Str, by: Int) {
  key = @casing.key(file)
  for folder in paths.folders_above(key) { @counts.get_or_insert(folder, 0) += by }
  @counts.get_or_insert(key, 0) += by
}

// The number of files at a file's path, or anywhere under a folder's.
pub fn Names.count(self, path: Str) -> Int { @counts.get(@casing.key(path)) else 0 }

pub fn Names.is_free(self, file: Str) -> Bool { @obstacle(file) is none }

// The path as far as the first of its names that's taken.
fn Names.obstacle(self, file: Str) -> Text? {
  for folder in paths.folders_above(file) {
    as_file = folder.trim_suffix("/")
    if @count(as_file) > 0 { return as_file }
  }

  if @count(file) > 0 or @count("{file}/") > 0 { file } else { none }
}

// A free path that's like the wanted one, such as "plan (Laptop).txt" for "plan.txt".
pub fn Names.alternative(self, wanted: Str, tag: Str) -> Text {
  taken = @obstacle(wanted) else return wanted
  rest = wanted.trim_prefix(taken)
  var number = 1
  loop {
    path = tagged(taken, if number == 1 { "{tag}" } else { "{tag} {number}" }) + rest
    if @is_free(path) { return path }
    number += 1
  }
}

// A folder's title, without whatever a file's name might not be allowed to have.
pub fn as_tag(title: Str) -> Text {
  words = unicode.split_where(title, c => not unicode.is_word_char(c)).filter(word => word != "")
  if words.is_empty() { "other" } else { words.join(" ") }
}

fn tagged(path: Str, tag: Str) -> Text {
  match paths.name(path).cut_last('.') {
    (stem, some(extension)) if stem != "" => "{paths.parent(path)}{stem} ({tag}).{extension}"
    else => "{path} ({tag})"
  }
}
