// A pair is one file as the two folders have it. It's what a choice is made about.
import ./listing { Files }
import ./paths
import ./sides { Side, Sided }
import ./stamps { Stamp }

pub data File { path: Text, stamp: Stamp }

// Why two files are taken to be the same one.
pub type Evidence = same_path | size_and_date | name_and_size | moved_folder

pub data Pair { left: File?, right: File?, evidence: Evidence? = none }

pub type Kind = identical | edited | renamed | moved | moved_and_edited | only(Side)

pub fn Pair.file(self, side: Side) -> read File? {
  if side is :left { @left } else { @right }
}

pub fn Pair.paths(self) -> List<Text> { Side.all.filter_map(side => @file(side)?.path) }

pub fn Pair.is_in_any(self, folders: [Text]) -> Bool {
  @paths().any(path => folders.any(folder => path.starts_with(folder)))
}

pub fn Pair.is_identical(self) -> Bool { @left == @right }

pub fn Pair.kind(self) -> Kind {
  left = @left else return :only(:right)
  right = @right else return :only(:left)
  if left == right { return :identical }
  if left.path == right.path { return :edited }
  if left.stamp != right.stamp { return :moved_and_edited }
  if paths.parent(left.path) == paths.parent(right.path) { :renamed } else { :moved }
}

pub fn Pair.newer_side(self) -> Side? {
  left = try @left?.stamp.modified
  right = try @right?.stamp.modified
  if left == right { none } else if left > right { :left } else { :right }
}

pub data Link { right: Text, evidence: Evidence }

// Which file on the left is which on the right. However the links are guessed, no file gets two.
pub type Links { pub readonly by_left: Map<Text, Link> = Map(), left_of: Map<Text, Text> = Map() }
  claim every left, link in @by_left { @left_of.get(link.right) == left }
  claim every right, left in @left_of { @by_left.get(left)?.right == right }

pub fn Links.new() -> Links { Links {} }

pub fn Links.has(self, side: Side, path: Str) -> Bool {
  if side is :left { @by_left.has(path) } else { @left_of.has(path) }
}

// Does nothing if either file has a link already.
pub fn Links.add(edit self, left: Str, right: Str, evidence: Evidence) {
  if @has(:left, left) or @has(:right, right) { return }
  @by_left[left] = Link { right, evidence }
  @left_of[right] = left
}

pub fn Links.pairs(self, files: Sided<Files>) -> List<Pair> {
  // No listed file is left out.
  claim every path, stamp in files.left { result.any(pair => pair.left == File { path, stamp }) }
  claim every path, stamp in files.right { result.any(pair => pair.right == File { path, stamp }) }

  var pairs = files.left.map((path, stamp) => @pair_for(File { path, stamp }, files.right))
  for path, stamp in files.right {
    if @left_of.get(path) is some(left) and files.left.has(left) { continue }
    pairs.push(Pair { left: none, right: File { path, stamp } })
  }

  pairs
}

fn Links.pair_for(self, left: File, right_files: Files) -> Pair {
  if @by_left.get(left.path) is some(link) and right_files.get(link.right) is some(stamp) {
    return Pair { left, right: File { path: link.right, stamp }, evidence: link.evidence }
  }

  Pair { left, right: none }
}
