// Infers which folders moved from the files that did.
import ./pairs { Links }
import ./paths
import ./sides { Sided }

// For a moved folder on either side, its path on the other.
pub type Twins = Sided<Map<Text, Text>>

// Returns each moved folder's path on the right, by its path on the left. `sizes` has the number of
// files in each folder.
pub fn infer(links: Links, sizes: Sided<Map<Text, Int>>) -> Map<Text, Text> {
  unmoved = links.by_left.filter((left, link) => left == link.right).keys()
  stayed = paths.count_by_folder(unmoved)

  var moved = Map<Text, Text>(), targets = Set<Text>()
  for ((left, right), votes) in ranked_candidates(links) {
    if stayed.has(left) or stayed.has(right) or moved.has(left) { continue }
    if is_convincing(votes, max(sizes.left[left], sizes.right[right])) and targets.add(right) {
      moved[left] = right
    }
  }

  moved
}

// At least half of the files have to have moved together. One file is only enough if it's alone.
fn is_convincing(votes: Int, file_count: Int) -> Bool {
  votes * 2 >= file_count and (votes >= 2 or file_count == 1)
}

// Each moved file votes for every folder move that would explain it.
fn ranked_candidates(links: Links) -> List<((Text, Text), Int)> {
  var votes = Map<(Text, Text), Int>()
  for left, link in links.by_left {
    for candidate in paths.folder_moves_between(left, link.right) { votes.increment(candidate) }
  }

  votes.into_list().sorted_by(((candidate, count)) => (-count, candidate))
}

// Where a path would be on the other side, if it went along with its nearest moved folder.
pub fn carry(moved: Map<Text, Text>, path: Str) -> Text? {
  carry_with(moved, try innermost(moved, path), path)
}

// The nearest moved folder that holds the path.
pub fn innermost(moved: Map<Text, Text>, path: Str) -> Text? {
  claim if result is some(folder) { moved.has(folder) and paths.holds(folder, path) }
  claim every other, _ in moved {
    if other != paths.top and paths.holds(other, path) {
      result is some(folder) and other.size <= folder.size
    }
  }

  above = paths.folders_above(path)
  try above.last_where(it => moved.has(it))
}

// Returns none unless the folder has moved, and holds the path.
pub fn carry_with(moved: Map<Text, Text>, folder: Str, path: Str) -> Text? {
  (try moved.get(folder)) + (try path.strip_prefix(folder))
}
