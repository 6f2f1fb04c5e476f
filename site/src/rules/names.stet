// Which names are taken on a disk. Most disks take README and Readme to be the same name, and none
// lets a file share its name with a folder.
import json { Json }
import unicode
import ./paths

// Whether the disks tell capitals from small letters.
pub type Casing = ignored | respected
pub Casing is Json

// Two paths are the same place on such a disk if they have the same key. A disk that ignores
// capitals may also ignore whether an accent is a character of its own.
pub fn Casing.key(self, path: Str) -> Text {
  if self is :respected { return path }
  if path.bytes.all(byte => byte < 128) { return path.lower_ascii() }
  unicode.nfc(unicode.fold_full(unicode.nfd(path)))
}

// Whether a file at `other` keeps one from being put at `file`. It does if it has that name, is in
// a folder of that name, or has the name of a folder that the file needs.
pub spec fn Casing.blocks(self, other: Str, file: Str) -> Bool {
  opaque

  @is_at(other, @key(file))
    or @is_at(other, @key(as_folder(file)))
    or any folder in paths.folders_above(file) { @is_at(other, @key(as_file(folder))) }
}

// Whether the key is that of the file, or of a folder that holds it.
spec fn Casing.is_at(self, file: Str, key: Text) -> Bool {
  @key(file) == key or paths.folders_above(@key(file)).has(key)
}

fn as_folder(file: Str) -> Text { "{file}/" }
fn as_file(folder: Str) -> Str { folder.trim_suffix("/") }

// For each key, the number of files that are at it or in it.
pub type Names { pub readonly casing: Casing, counts: Map<Text, Int> }

// No file has been removed that wasn't there.
pub spec fn Names.is_sound(self) -> Bool {
  every _, count in @counts { count >= 0 }
}

pub spec fn Names.is_taken(self, file: Str) -> Bool {
  opaque

  @has_key(@casing.key(file))
    or @has_key(@casing.key(as_folder(file)))
    or any folder in paths.folders_above(file) { @has_key(@casing.key(as_file(folder))) }
}

spec fn Names.has_key(self, key: Text) -> Bool { (@counts.get(key) else 0) > 0 }

pub fn Names.new(casing: Casing, files: [Text]) -> Names {
  claim result.casing == casing and result.is_sound()
  claim every path: Text {
    result.is_taken(path) == any file in files { casing.blocks(file, path) }
  }

  var names = Names { casing, counts: Map() }
  for file in files { names.add(file) }
  names
}

pub fn Names.add(edit self, file: Str) {
  claim @casing == old @casing
  claim if old @is_sound() { @is_sound() }
  claim if old @is_sound() {
    every path: Text {
      @is_taken(path) == ((old self).is_taken(path) or @casing.blocks(file, path))
    }
  }

  @change(file, 1)
}

pub fn Names.remove(edit self, file: Str) { @change(file, -1) }

fn Names.change(edit self, file: Str, by: Int) {
  claim @casing == old @casing
  claim if by > 0 and old @is_sound() {
    @is_sound() and every it: Text {
      @has_key(it) == ((old self).has_key(it) or @casing.is_at(file, it))
    }
  }

  key = @casing.key(file)
  folders = paths.folders_above(key)
  for depth, folder in folders {
    invariant if by > 0 and old @is_sound() {
      @is_sound() and every it: Text {
        @has_key(it) == ((old self).has_key(it) or folders[..depth].has(it))
      }
    }

    @counts.get_or_insert(folder, 0) += by
  }

  @counts.get_or_insert(key, 0) += by
}

// The number of files at a file's path, or anywhere under a folder's.
pub fn Names.count(self, path: Str) -> Int { @counts.get(@casing.key(path)) else 0 }

pub fn Names.is_free(self, file: Str) -> Bool {
  claim result == not @is_taken(file)

  @obstacle(file) is none
}

// The path as far as the first of its names that's taken.
fn Names.obstacle(self, file: Str) -> Text? {
  for folder in paths.folders_above(file) {
    if @count(as_file(folder)) > 0 { return as_file(folder) }
  }

  if @count(file) > 0 or @count(as_folder(file)) > 0 { file } else { none }
}

// A free path that's like the wanted one, such as "plan (Laptop).txt" for "plan.txt".
pub fn Names.alternative(self, wanted: Str, tag: Str) -> Text {
  claim not @is_taken(result)

  taken = @obstacle(wanted) else return wanted
  rest = wanted.trim_prefix(taken)
  var number = 1
  loop {
    path = tagged(taken, if number == 1 { "{tag}" } else { "{tag} {number}" }) + rest
    if @is_free(path) { return path }
    number += 1
  }
}

// A folder's title, without whatever a file's name might not be allowed to have.
pub fn as_tag(title: Str) -> Text {
  words = unicode.split_where(title, c => not unicode.is_word_char(c)).filter(word => word != "")
  if words.is_empty() { "other" } else { words.join(" ") }
}

fn tagged(path: Str, tag: Str) -> Text {
  name = paths.name(path)
  paths.parent(path) + match name.cut_last('.') {
    (stem, some(extension)) if stem != "" and " ({tag}).{extension}".size < most_name_bytes =>
      fitted(stem, ending: " ({tag}).{extension}")
    else => fitted(name, ending: " ({tag})")
  }
}

const most_name_bytes = 255

// Cuts the start of a made-up name short, if a disk would refuse the whole.
pub fn fitted(start: Str, ending: Str = "") -> Text {
  start.first_bytes(max(0, most_name_bytes - ending.size)) + ending
}
