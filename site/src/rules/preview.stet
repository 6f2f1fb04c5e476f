// What a settlement leaves, and what it costs.
import ./pairs { File }
import ./settlement { Kept, Settlement }
import ./sides { Side }

pub type Entry = identical(File) | kept(Kept) | undecided

// Every path that either folder will have.
pub fn final_tree(settled: Settlement) -> Map<Text, Entry> {
  var entries = Map.of(settled.kept, kept => (kept.path, Entry.kept(kept)))
  for pair in settled.untouched {
    if pair.is_identical() and pair.left is some(file) {
      entries[file.path] = :identical(file)
    } else {
      for path in pair.paths() { entries[path] = :undecided }
    }
  }

  entries
}

// The listed file that both folders will have a copy of.
pub fn Entry.source(self) -> File? {
  match self {
    :identical(file) => file
    :kept(kept) => kept.file
    :undecided => none
  }
}

// These go from the likeliest to be a mistake to the least.
pub type Cause = replaced_by_older | deleted | replaced

// A file whose contents neither folder will have.
pub data Loss { side: Side, file: File, cause: Cause }

pub fn losses(settled: Settlement) -> List<Loss> {
  deleted = settled.dropped.map(it => Loss { side: it.side, file: it.file, cause: :deleted })
  all = deleted + settled.kept.filter_map(kept => replaced_by(kept))
  all.sorted_by(loss => (Int(loss.cause), loss.file.path[..]))
}

fn replaced_by(kept: Kept) -> Loss? {
  twin = try kept.twin
  if not kept.needs_copy() { return none }
  is_newer = twin.stamp.modified > kept.file.stamp.modified
  Loss {
    side: kept.side.other(),
    file: twin,
    cause: if is_newer { :replaced_by_older } else { :replaced },
  }
}
