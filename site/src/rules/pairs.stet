// A pair is one file as the two folders have it. It's what a choice is made about.
import ./listing { Files, Listed }
import ./paths
import ./sides { Place, Side, Sided }
import ./stamps { Date, Stamp }

pub data File { path: Text, stamp: Stamp }

// Why two files are taken to be the same one.
pub type Evidence = same_path | size_and_date | name_and_size | moved_folder

pub data Pair {
  left: File?,
  right: File?,
  evidence: Evidence? = none,
  listed: Sided<Listed?> = Sided { left: none, right: none },
}

pub type Kind = identical | edited | renamed | moved | moved_and_edited | only(Side)

pub fn Pair.file(self, side: Side) -> read File? {
  if side is :left { @left } else { @right }
}

pub fn Pair.place(self, side: Side) -> Place? { Place { side, path: try @file(side)?.path } }

pub fn Pair.date(self, side: Side) -> Date? { @listed.at(side)?.date }

pub fn Pair.paths(self) -> List<Text> { Side.all.filter_map(side => @file(side)?.path) }

pub fn Pair.is_in_any(self, folders: [Text]) -> Bool {
  @paths().any(path => folders.any(folder => path.starts_with(folder)))
}

pub fn Pair.is_identical(self) -> Bool { @left == @right }
pub fn Pair.is_alike(self) -> Bool { @left?.stamp == @right?.stamp }

pub fn Pair.kind(self) -> Kind {
  left = @left else return :only(:right)
  right = @right else return :only(:left)
  if left == right { return :identical }
  if left.path == right.path { return :edited }
  if left.stamp != right.stamp { return :moved_and_edited }
  if paths.parent(left.path) == paths.parent(right.path) { :renamed } else { :moved }
}

pub fn Pair.newer_side(self) -> Side? {
  claim every side: Side {
    if @file(side) is some(file)
        and @file(side.other()) is some(twin)
        and @date(side) is some(own)
        and @date(side.other()) is some(other) {
      gap = own.moment.ms() - other.moment.ms()
      is_same_day = (other.precision is :day
          and own.precision is not :day
          and 0 <= gap < 86_400_000)
        or (own.precision is :day and other.precision is not :day and 0 <= -gap < 86_400_000)
      (result == side)
        == if own.has_zone == other.has_zone {
          file.stamp.modified > twin.stamp.modified and not is_same_day
        } else {
          gap >= 86_400_000 + other.precision.ms
        }
    }
  }

  // Wherever on Earth the one date with no zone was written, the newer version was saved later.
  claim if result is some(side) {
    @date(side) is some(newer)
      and @date(side.other()) is some(older)
      and every minutes in -840..=840 {
        latest = older.moment.ms() + older.precision.ms + minutes * 60_000
        newer.has_zone == older.has_zone or newer.moment.ms() > latest
      }
  }

  // A date with no time is neither newer nor older than a time on that same day.
  claim every side: Side {
    if @date(side) is some(bare) and @date(side.other()) is some(timed) {
      is_that_day = 0 <= timed.moment.ms() - bare.moment.ms() < 86_400_000
      if bare.precision is :day and timed.precision is not :day and is_that_day { result is none }
    }
  }

  if @lacks_a_time() { return none }
  if @is_newer(:left) { :left } else if @is_newer(:right) { :right } else { none }
}

// Whether one of its dates has no time, and the other is a time on that day.
pub fn Pair.lacks_a_time(self) -> Bool {
  (some(left), some(right)) = (@date(:left), @date(:right)) else return false
  left.is_day_of(right) or right.is_day_of(left)
}

fn Pair.is_newer(self, side: Side) -> Bool {
  (some(file), some(twin)) = (@file(side), @file(side.other())) else return false
  (some(own), some(other)) = (@date(side), @date(side.other())) else return false
  if own.has_zone == other.has_zone { return file.stamp.modified > twin.stamp.modified }

  // The other may have been saved at the very end of its minute, or of its day.
  own.moment.ms() - (other.moment.ms() + other.precision.ms) >= 24h.ms()
}

pub data Link { right: Text, evidence: Evidence }

// Which file on the left is which on the right. However the links are guessed, no file gets two.
pub type Links { pub readonly by_left: Map<Text, Link> = Map(), left_of: Map<Text, Text> = Map() }
  claim every left, link in @by_left { @left_of.get(link.right) == left }
  claim every right, left in @left_of { @by_left.get(left)?.right == right }

pub fn Links.new() -> Links { Links {} }

pub fn Links.has(self, side: Side, path: Str) -> Bool {
  if side is :left { @by_left.has(path) } else { @left_of.has(path) }
}

// Does nothing if either file has a link already.
pub fn Links.add(edit self, left: Str, right: Str, evidence: Evidence) {
  if @has(:left, left) or @has(:right, right) { return }
  @by_left[left] = Link { right, evidence }
  @left_of[right] = left
}

// Each listed file is in exactly one pair, and the pairs have no other files.
pub spec fn is_pairing(all: [Pair], files: Sided<Files>) -> Bool {
  (every pair in all { pair.left is not none or pair.right is not none })
    and has_each_once(all, :left, files.left)
    and has_each_once(all, :right, files.right)
}

spec fn has_each_once(all: [Pair], side: Side, listed: Files) -> Bool {
  (every path, stamp in listed {
    any pair in all { pair.file(side) == File { path, stamp } }
  })
    and every at, pair in all {
      if pair.file(side) is some(file) {
        listed.get(file.path) == file.stamp
          and every earlier in 0..at { all[earlier].file(side)?.path != file.path }
      }
    }
}

pub fn Links.pairs(self, files: Sided<Files>) -> List<Pair> {
  claim is_pairing(result, files)

  var pairs = files.left.map((path, stamp) => @pair_for(File { path, stamp }, files.right))
  for path, stamp in files.right {
    invariant has_each_once(pairs, :left, files.left)
    invariant every at, pair in pairs {
      if pair.right is some(file) {
        files.right.get(file.path) == file.stamp
          and (@is_paired(file.path, files.left) or not _rest.has(file.path))
          and every earlier in 0..at { pairs[earlier].right?.path != file.path }
      }
    }

    invariant every right, _ in files.right {
      if @is_paired(right, files.left) or not _rest.has(right) {
        any pair in pairs { pair.right?.path == right }
      }
    }

    if @is_paired(path, files.left) { continue }
    pairs.push(Pair { left: none, right: File { path, stamp } })
  }

  pairs
}

fn Links.is_paired(self, right: Text, left_files: Files) -> Bool {
  @left_of.get(right) is some(left) and left_files.has(left)
}

fn Links.pair_for(self, left: File, right_files: Files) -> Pair {
  if @by_left.get(left.path) is some(link) and right_files.get(link.right) is some(stamp) {
    return Pair { left, right: File { path: link.right, stamp }, evidence: link.evidence }
  }

  Pair { left, right: none }
}
