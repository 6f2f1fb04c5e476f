// The comparison as the facing trees need it. They have a row for each path that's on either side.
import ./choices { Choices }
import ./exclusions { LeftOut }
import ./matching { Comparison }
import ./moved_folders { Twins }
import ./pairs { Pair }
import ./paths
import ./sides { Side, Sided }

// The two paths of a file or a folder that moved.
pub type Move = Sided<Text>

pub type Facing {
  pairs: Sided<Map<Text, Pair>>,
  file_counts: Sided<Map<Text, Int>>,
  twins: Twins,
  moves: List<Move>,
}

pub fn Facing.new(comparison: Comparison) -> Facing {
  pairs = Sided.by(side => {
    Map.of_pairs(
      comparison.pairs.filter_map(pair => pair.file(side).map(file => (file.path, pair)))
    )
  })

  file_counts = Sided.by(side => paths.count_by_folder(pairs.at(side).keys()))
  Facing { pairs, file_counts, twins: comparison.twins, moves: moves_in(comparison) }
}

// What only went along with its folder has no move of its own.
fn moves_in(comparison: Comparison) -> List<Move> {
  folders = comparison.twins.left
  var moves = folders.map((left, right) => Move { left, right })
  for pair in comparison.pairs {
    if pair.left is some(left) and pair.right is some(right) and left.path != right.path {
      moves.push(Move { left: left.path, right: right.path })
    }
  }

  moves.filter(move => moved_folders.carry(folders, move.left) != move.right)
}

pub fn Facing.pair(self, side: Side, path: Str) -> Pair? { @pairs.at(side).get(path) }

// Where a side has no file, its half of the row is about the file that faces it.
pub fn Facing.pair_in_row(self, side: Side, path: Str) -> Pair? {
  @pair(side, path) else @pair(side.other(), path)
}

// There are two if the files that face each other aren't the same one, as after a swap.
pub fn Facing.pairs_in_row(self, path: Str) -> List<Pair> {
  Set.of(Side.all.filter_map(side => @pair(side, path))).keys()
}

pub fn Facing.files_in(self, side: Side, folder: Str) -> Int {
  if folder == paths.top { @pairs.at(side).size } else { @file_counts.at(side).get(folder) else 0 }
}

// A moved folder's path on the other side.
pub fn Facing.twin(self, side: Side, folder: Str) -> Text? { @twins.at(side).get(folder) }

// The paths that share a folder's choice: its own, and any that it moved to or from. A choice
// covers its path on both sides, so it isn't shared if either path has other files too.
pub fn Facing.names_of(self, folder: Text) -> List<Text> {
  twins = Side.all.filter_map(side => @twin(side, folder))
  [folder] + twins.filter(twin => @holds_only(twin, folder) and @holds_only(folder, twin))
}

fn Facing.holds_only(self, path: Text, folder: Text) -> Bool {
  Side.all.all(side => {
    nested = if folder.starts_with(path) { @files_in(side, folder) } else { 0 }
    @twin(side, path) == folder or @files_in(side, path) == nested
  })
}

// A moved folder's exception goes under both of its names, though one may be outside this folder.
pub fn Facing.clear_exceptions(
  self,
  edit chosen: Choices,
  folder: Text,
  differences: [Pair],
  left_out: Sided<LeftOut> = exclusions.nothing,
) {
  names = @names_of(folder)
  had_choices = chosen.on_folders.keys()

  // What's left out has no rows, and keeps its choices for when it comes back.
  spared = Set.of(had_choices.filter(inner => @is_left_out(inner, left_out)))
  chosen.clear_inside(names, differences, spared)
  cleared = had_choices.filter(inner => not chosen.on_folders.has(inner))
  for name in cleared.flat_map(inner => @names_of(inner)) {
    if not names.has(name) { chosen.set_folder(name, none) }
  }
}

// Whether the folder has left-out files, and no others.
fn Facing.is_left_out(self, folder: Text, left_out: Sided<LeftOut>) -> Bool {
  Side.all.all(side => @files_in(side, folder) == 0)
    and Side.all.any(side => left_out.at(side).any((path, _) => path.starts_with(folder)))
}

// A line between the trees. `rows` says how far below the row that draws it each end is.
pub data Ribbon { move: Move, rows: Sided<Int> }

// The ribbons that end at each of the visible rows. An end in a closed folder is at that folder.
pub fn Facing.ribbons(self, visible: [Text]) -> Map<Text, List<Ribbon>> {
  var positions = Map<Text, Int>()
  for position, path in visible { positions[path] = position }

  var ribbons = Map<Text, List<Ribbon>>(), joined = Set<(Int, Int)>()
  for move in @moves {
    left = nearest_row(positions, move.left) else continue
    right = nearest_row(positions, move.right) else continue
    if left == right or not joined.add((left, right)) { continue }
    for row in [left, right] {
      rows = Sided { left: left - row, right: right - row }
      ribbons.get_or_insert(visible[row], []).push(Ribbon { move, rows })
    }
  }

  ribbons
}

fn nearest_row(positions: Map<Text, Int>, path: Str) -> Int? {
  if positions.get(path) is some(position) { return position }
  above = paths.folders_above(path)
  folder = try above.last_where(it => positions.has(it))
  next = positions[folder] + 1

  // If the folder is open, then a search has hidden the path, and no row stands for it.
  is_open = next < positions.size and positions.key_at(next).starts_with(folder)
  if is_open { none } else { positions[folder] }
}
