// Guesses which files and folders are the same ones under other names.
import ./listing { AsListed, Files }
import ./moved_folders { Twins }
import ./pairs { Evidence, Links, Pair }
import ./paths
import ./sides { Side, Sided }
import ./stamps { Stamp }

// A path on the left and one on the right.
pub type Guess = (Text, Text)

pub data Comparison { pairs: List<Pair>, twins: Twins }

// The passes go from the strongest evidence to the weakest. A matching size and date comes before a
// matching path, or two files that swapped names would look like two edits.
pub fn compare(
  files: Sided<Files>,
  as_listed: Sided<AsListed>,
  rejected: [Guess] = [],
) -> Comparison {
  claim pairs.is_pairing(result.pairs, files)
  claim every pair in result.pairs {
    every side: Side {
      if pair.file(side) is some(file) { pair.listed.at(side) == as_listed.at(side).get(file.path) }
    }
  }

  var matcher = Matcher { unlinked: files, rejected: Set.of(rejected), links: Links() }
  for path, stamp in files.left {
    if files.right.get(path) == stamp { matcher.link(path, path, :same_path) }
  }

  matcher.link_unique(:size_and_date, (path, stamp) => ("{paths.name(path)}", stamp))
  matcher.link_unique(:size_and_date, (_, stamp) => stamp)
  for path, _ in files.left { matcher.link(path, path, :same_path) }
  matcher.link_unique(:name_and_size, (path, stamp) => ("{paths.name(path)}", stamp.size))

  sizes = Sided.by(side => paths.count_by_folder(files.at(side).keys()))
  moved = moved_folders.infer(matcher.links, sizes)
  for path in matcher.unlinked.left.keys() {
    if moved_folders.carry(moved, path) is some(right) { matcher.link(path, right, :moved_folder) }
  }

  moved_back = Map.of_pairs(moved.map((left, right) => (right, left)))
  found = matcher.links.pairs(files).map(pair => with_lines(pair, as_listed))
  Comparison { pairs: found, twins: Sided { left: moved, right: moved_back } }
}

fn with_lines(pair: Pair, as_listed: Sided<AsListed>) -> Pair {
  listed = Sided.by(side => pair.file(side).map(file => as_listed.at(side)[file.path]))
  Pair { ..pair, listed }
}

type Matcher { unlinked: Sided<Files>, rejected: Set<Guess>, links: Links }

fn Matcher.link(edit self, left: Str, right: Str, evidence: Evidence) {
  if not (@unlinked.left.has(left) and @unlinked.right.has(right)) { return }
  if @rejected.has((left, right)) { return }
  @unlinked.left.swap_remove(left)
  @unlinked.right.swap_remove(right)
  @links.add(left, right, evidence)
}

// Links two files if each is the only one on its side with that key. A tie is never guessed at.
fn Matcher.link_unique<K: Key + Copy + Owned>(
  edit self,
  evidence: Evidence,
  key_of: fn(Str, Stamp) -> K,
) {
  on_right = grouped(@unlinked.right, key_of)
  for key, on_left in grouped(@unlinked.left, key_of) {
    if on_left is [left] and on_right.get(key) is some([right]) { @link(left, right, evidence) }
  }
}

// Empty files are in no group, since they all look alike.
fn grouped<K: Key + Copy + Owned>(files: Files, key_of: fn(Str, Stamp) -> K) -> Map<K, List<Text>> {
  var groups = Map<K, List<Text>>()
  for path, stamp in files {
    if stamp.size > 0 { groups.get_or_insert(key_of(path, stamp), []).push(path) }
  }

  groups
}
