// What a settlement leaves, and what it costs.
import ./pairs { File }
import ./settlement { Kept, Settlement }
import ./sides { Side }

pub type Entry = identical(File) | kept(Kept) | undecided

// Every path that either folder will have.
pub fn final_tree(settled: Settlement) -> Map<Text, Entry> {
  claim every kept in settled.kept { result.has(kept.path) }
  claim every pair in settled.untouched {
    every side: Side {
      if pair.file(side) is some(file) { result.has(file.path) }
    }
  }

  claim every path, entry in result { entry.is_for(path, settled) }

  var entries = Map.of(settled.kept, kept => (kept.path, Entry.kept(kept)))
  for pair in settled.untouched {
    if pair.is_identical() and pair.left is some(file) {
      entries[file.path] = :identical(file)
    } else {
      for path in pair.paths() { entries[path] = :undecided }
    }
  }

  entries
}

spec fn Entry.is_for(self, path: Text, settled: Settlement) -> Bool {
  match self {
    :kept(kept) => kept.path == path and settled.kept.has(kept)
    :identical(file) => file.path == path
      and any pair in settled.untouched { pair.left == file and pair.right == file }
    :undecided => any pair in settled.untouched {
      pair.left != pair.right and (pair.left?.path == path or pair.right?.path == path)
    }
  }
}

// The listed file that both folders will have a copy of.
pub fn Entry.source(self) -> File? {
  match self {
    :identical(file) => file
    :kept(kept) => kept.file
    :undecided => none
  }
}

// These go from the likeliest to be a mistake to the least.
pub type Cause = replaced_by_older | deleted | replaced

// A file whose contents neither folder will have.
pub data Loss { side: Side, file: File, cause: Cause }

pub fn losses(settled: Settlement) -> List<Loss> {
  claim every loss in result { loss.is_in(settled) }
  claim every it in settled.dropped { is_among(result, it.side, it.file) }
  claim every kept in settled.kept {
    if kept.twin is some(twin) and twin.stamp != kept.file.stamp {
      is_among(result, kept.side.other(), twin)
    }
  }

  deleted = settled.dropped.map(it => Loss { side: it.side, file: it.file, cause: :deleted })
  all = deleted + settled.kept.filter_map(kept => replaced_by(kept))
  all.sorted_by(loss => (Int(loss.cause), loss.file.path[..]))
}

pub spec fn is_among(all: [Loss], side: Side, file: File) -> Bool {
  any loss in all { loss.side == side and loss.file == file }
}

spec fn Loss.is_in(self, settled: Settlement) -> Bool {
  if @cause is :deleted {
    return any it in settled.dropped { it.side == @side and it.file == @file }
  }

  any kept in settled.kept {
    kept.side != @side
      and kept.twin == @file
      and kept.file.stamp != @file.stamp
      and (@cause is :replaced_by_older) == kept.is_older
  }
}

fn replaced_by(kept: Kept) -> Loss? {
  twin = try kept.twin
  if not kept.needs_copy() { return none }
  Loss {
    side: kept.side.other(),
    file: twin,
    cause: if kept.is_older { :replaced_by_older } else { :replaced },
  }
}
