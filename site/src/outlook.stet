// What Compare draws and offers, given her choices. Nothing here changes or saves them.
import ./rules/choices { Choice, plain_choices }
import ./rules/lookalikes
import ./rules/pairs { Pair }
import ./rules/paths
import ./rules/settlement { Kept }
import ./rules/sides { Place, Side, Sided }
import ./session { Subject }
import ./sources
import ./words { Doubt }

pub live undecided_by_folder = Sided.by(
  side => paths.count_by_folder(session.undecided.filter_map(pair => pair.file(side)?.path))
)

live kept_by_place =
  Map.of(session.settled.kept, kept => (Place { side: kept.side, path: kept.file.path }, kept))

// The version of a file that's kept by a merge, or by one of the two choices that give a single
// file another path. It's none for a plain choice, which its ticks and ribbons show, so that
// Compare needn't settle every file after each of those.
pub fn kept_version(pair: Pair) -> Kept? {
  choice = try session.decision(pair)
  if plain_choices.has(choice) { return none }
  @kept_by_place.get(try pair.place(try choice.winner(pair)))
}

// Why a merge can't tell which version is newer, if that's what leaves the file undecided.
pub fn merge_doubt(pair: Pair) -> Doubt? {
  choice = try session.chosen.ruling(pair).choice()
  if choice.cannot_tell(pair) { words.doubt(pair) } else { none }
}

// The folders that her choices put a file in.
pub live filled_folders = folders_of(session.outcomes.flat_map(it => destinations(it.0, it.1)))

// One file of each folder is enough to find those above it.
fn folders_of(files: [Text]) -> Set<Text> {
  examples = Map.of(files, path => (paths.parent(path), path)).values()
  Set.of(examples.flat_map(path => paths.folders_above(path)))
}

fn destinations(pair: Pair, decided: Choice?) -> List<Text> {
  choice = decided else return []
  winner = choice.winner(pair) else return pair.paths()
  [choice.path_for(pair, winner, session.twins) else return []]
}

// The lone files that go along with a moved folder, with the path that each is to have. Any other
// file is to have a path that's listed.
live carried = Map.of_pairs(session.differences.filter_map(pair => route_of(pair)))

fn route_of(pair: Pair) -> (Text, Text)? {
  :only(side) = pair.kind() else return none
  from = try pair.file(side)?.path
  to = try session.decision(pair)?.path_for(pair, side, session.twins)
  if to == from { none } else { (from, to) }
}

// A left-out file has no row, but the disk would still confuse its name with one that has.
live collisions = lookalikes.groups(
  sources.listings.left.files.keys() + sources.listings.right.files.keys() + @carried.values()
)

// The other paths that differ only in capitals from this one, or from the one that it's going to.
pub fn lookalikes_of(path: Str) -> List<Text> {
  here = spelled_like(path)
  to = @carried.get(path) else return here
  here + spelled_like(to).filter(other => other != path and not here.has(other))
}

fn spelled_like(path: Str) -> List<Text> {
  (@collisions.get(lookalikes.key(path)) else []).filter(other => other != path)
}

pub fn choices_for(subject: Subject) -> List<Choice> {
  :file(pair) = subject else return plain_choices + Side.all.map(side => Choice.merge(side))
  offered = choices.offered_for(pair, session.twins)

  // A choice can outlast the guess that it was offered for, and she has to be able to take it back.
  if session.chosen.ruling(pair) is :own(made) and not offered.has(made) {
    offered + [made]
  } else {
    offered
  }
}

// How many files in a folder go another way, or are held up, because of choices further down.
// Left-out folders have no differences to count, so there's no need to spare their choices here.
pub fn exceptions_in(folder: Text) -> Int {
  var cleared = copy session.chosen
  session.facing.clear_exceptions(edit cleared, folder, session.differences)
  session.differences.count(pair => {
    (now, then) = (session.chosen.ruling(pair), cleared.ruling(pair))
    now.choice() != then.choice() or (now is :changed and then is not :changed)
  })
}
