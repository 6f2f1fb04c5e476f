// A slow model of a disk, which shares no code with the rehearsal. Unlike that, it has folders that
// linger when empty.
import ./listing { Files }
import ./names { Casing }
import ./stamps { Stamp }

// An entry with no stamp is a folder. No path here ends with a slash.
pub data Entry { path: Text, stamp: Stamp? }
pub data Disk { casing: Casing, entries: List<Entry> = [] }

pub fn Disk.fold(self, path: Str) -> Text {
  if @casing is :ignored { path.lower_ascii() } else { path }
}

pub fn Disk.find(self, path: Str) -> Entry? {
  @entries.first_where(it => @fold(it.path) == @fold(path))
}

// The entry at a path, and all that's in it.
pub fn Disk.branch(self, path: Str) -> List<Entry> {
  @entries.filter(it => @fold("{it.path}/").starts_with(@fold("{path}/")))
}

fn above(path: Str) -> List<Text> {
  parts = path.split('/').list()
  List.filled_by(parts.size - 1, depth => parts[..depth + 1].join("/"))
}

pub fn Disk.create(edit self, entry: Entry) -> Bool {
  if @find(entry.path) is not none { return false }
  if above(entry.path).any(folder => @find(folder)?.stamp is not none) { return false }
  for path in above(entry.path) {
    if @find(path) is none { @entries.push(Entry { path, stamp: none }) }
  }

  @entries.push(entry)
  true
}

pub fn Disk.remove_one(edit self, path: Str) {
  found = @branch(path)
  expect found.size == 1
  @entries.retain(it => it != found[0])
}

pub fn Disk.files(self) -> Files {
  Map.of_pairs(@entries.filter_map(it => it.stamp.map(stamp => (it.path, stamp))))
}
