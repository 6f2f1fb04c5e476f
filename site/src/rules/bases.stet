// The files that a choice was made on. It only counts for those.
import json { Json }
import ./pairs { Pair }
import ./sides { Side }

// The date is as it was listed, so the other listing has no effect on it.
pub data Version { path: Text, size: Size, modified: Moment }
pub Version is Json

// The row as it was when she chose for its file on `side`, whose path then started from `root`.
// `were_alike` says that its two files seemed to have the same contents, so she gave up neither.
// It's parted while she says that its two files are different ones.
pub data Basis {
  side: Side,
  root: Text,
  left: Version?,
  right: Version?,
  were_alike: Bool,
  is_parted: Bool = false,
}

pub Basis is Json

pub fn Basis.new(pair: Pair, side: Side) -> Basis {
  root = pair.listed.at(side)?.root else ""
  Basis {
    side,
    root,
    left: version(pair, :left),
    right: version(pair, :right),
    were_alike: pair.is_alike(),
  }
}

pub fn Basis.row(self) -> (Version?, Version?) { (@left, @right) }

pub fn Basis.at(self, side: Side) -> read Version? {
  if side is :left { @left } else { @right }
}

pub fn version(pair: Pair, side: Side) -> Version? {
  claim (result is none) == (pair.file(side) is none)
  claim if pair.file(side) is some(file) and pair.date(side) is some(date) {
    result == Version { path: file.path, size: file.stamp.size, modified: date.moment }
  }

  file = try pair.file(side)
  modified = pair.date(side)?.moment else file.stamp.modified
  Version { path: file.path, size: file.stamp.size, modified }
}
