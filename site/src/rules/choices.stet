// What she has chosen, and which of those choices decides each file.
import json { Json }
import ./bases { Basis, version }
import ./moved_folders { Twins }
import ./pairs { Pair }
import ./paths
import ./sides { Place, Side }

pub type Choice =
  // A winning side gives a file its name and its contents, or its absence.
  | wins(Side)
  | both
  // For a folder. Each file's newer or only version is kept, where the layout side would have it.
  | merge(layout: Side)
  // For a file that moved and changed. This side's version is kept, at the other side's path.
  | crossed(version: Side)
  // For a lone file. It's kept under this folder's other path, for as long as the folder has one.
  | carried(folder: Text)

pub Choice is Json

pub const plain_choices: List<Choice> = [:wins(:left), :wins(:right), :both]

// The side whose version of a file is kept, or whose lack of one. With none, no version is given
// up.
pub fn Choice.winner(self, pair: Pair) -> Side? {
  claim if self is :wins(side) | :crossed(side) { result == side }
  claim if self is :both { result is none }
  claim if self is :merge(layout) {
    match (pair.left, pair.right) {
      (some(left), some(right)) => result
        == if left.stamp == right.stamp { layout } else { pair.newer_side() }
      (some(_), none) => result == :left
      (none, _) => result == :right
    }
  }

  match self {
    :wins(side) | :crossed(side) => side
    :both => none
    :carried(_) => if pair.kind() is :only(side) { side } else { none }
    :merge(layout) => match pair.kind() {
      :only(side) => side
      _ if pair.is_alike() => layout
      else => pair.newer_side()
    }
  }
}

// What she may choose for a file that differs.
pub fn offered_for(pair: Pair, twins: Twins) -> List<Choice> {
  match pair.kind() {
    :moved_and_edited => plain_choices + Side.all.map(side => Choice.crossed(side))
    :only(side)
      if pair.file(side) is some(file)
        and moved_folders.innermost(twins.at(side), file.path) is some(folder) =>
          plain_choices + [Choice.carried(folder)]
    else => plain_choices
  }
}

// A merge leaves two versions undecided if neither is newer.
pub fn Choice.cannot_tell(self, pair: Pair) -> Bool { self is :merge(_) and @winner(pair) is none }

// The path that this side's file is to have if it's kept, unless another is in the way.
pub fn Choice.path_for(self, pair: Pair, side: Side, twins: Twins) -> Text? {
  claim (result is none) == (pair.file(side) is none)
  claim if pair.file(side) is some(file) {
    twin = pair.file(side.other())
    match self {
      :wins(_) | :both => result == file.path
      :crossed(_) => result == (twin?.path else file.path)
      :carried(folder) => twins.at(side).has(folder) or result == file.path
      :merge(layout) if layout == side => result == file.path
      :merge(_) if twin is some(other) => result == other.path
      :merge(_) => match moved_folders.innermost(twins.at(side), file.path) {
        some(folder) => result == twins.at(side)[folder] + file.path.trim_prefix(folder)
        none => result == file.path
      }
    }
  }

  own = try pair.file(side)?.path
  match self {
    :wins(_) | :both => own
    :crossed(_) => pair.file(side.other())?.path else own
    :carried(folder) => moved_folders.carry_with(twins.at(side), folder, own) else own
    :merge(layout) => pair.file(layout)?.path else moved_folders.carry(twins.at(side), own) else own
  }
}

// A choice on a file, and the files that it was made on. Only one that an older page saved can lack
// a basis.
pub data FileChoice { choice: Choice, basis: Basis? }

// Whether it counts for this side's file, now that the file is in this pair.
fn FileChoice.counts_for(self, pair: Pair, side: Side) -> Bool {
  // With no basis, there's no knowing what she agreed to give up.
  basis = @basis else return false

  // The file has to be the very version that she saw.
  if basis.at(side) != version(pair, side) { return false }

  // If it's alone because she rejected a guess, keeping it gives nothing up.
  other = side.other()
  is_kept = @choice.winner(pair) != other
  if basis.is_parted and pair.file(other) is none and is_kept { return true }

  // Otherwise its twin, or its lack of one, has to be as she saw it too.
  if basis.at(other) != version(pair, other) { return false }

  // Between two files that seemed alike she only chose a name, and more exact dates mustn't turn
  // that into a replacement.
  pair.is_alike() or not basis.were_alike
}

// A file's choice is kept under each of its two paths, so it's found however they're paired later.
pub data Choices {
  on_files: Map<Place, FileChoice> = Map(),
  on_folders: Map<Text, Choice> = Map(),
  set_aside: List<SetAside> = [],
}

// A winner that was taken off a folder's name when it no longer seemed to have moved to `twin`. It
// decides nothing, and waits for the guess to be restored. `on_twin` is the choice that twin had.
// Only rejections.stet makes or reads these.
pub data SetAside { name: Text, winner: Side, twin: Text, on_twin: Choice? }
pub SetAside is Json

pub type Ruling =
  | own(choice: Choice)
  | inherited(choice: Choice, folder: Text)
  | disputed
  // She chose for this file, but its row had other files then.
  | changed
  | undecided

pub fn Ruling.choice(self) -> Choice? {
  match self {
    :own(choice) | :inherited(choice, _) => choice
    :disputed | :changed | :undecided => none
  }
}

// With none, the file goes back to following its folder.
pub fn Choices.set_file(edit self, pair: Pair, choice: Choice?) {
  claim every side: Side { pair.file(side) is none or @own_choice(pair, side) == choice }
  claim every side: Side { not @has_lapsed(pair, side) }
  claim every side: Side {
    if choice is not none and pair.place(side) is some(place) {
      @on_files.get(place)?.basis == Basis(pair, side)
    }
  }

  // Every other choice stays as it was.
  claim every place: Place {
    pair.file(place.side)?.path == place.path or @on_files.get(place) == (old @on_files).get(place)
  }

  claim identical(@on_folders, old @on_folders)

  @set_side(pair, :left, choice)
  @set_side(pair, :right, choice)
}

fn Choices.set_side(edit self, pair: Pair, side: Side, choice: Choice?) {
  place = pair.place(side) else return
  set(edit @on_files, place, choice.map(it => FileChoice { choice: it, basis: Basis(pair, side) }))
}

pub fn Choices.set_folder(edit self, folder: Text, choice: Choice?) {
  claim @on_folders.get(folder) == choice

  // Choosing for a folder never wipes out an exception in it, or makes one.
  claim every other: Text {
    other == folder or @on_folders.get(other) == (old @on_folders).get(other)
  }

  claim identical(@on_files, old @on_files)

  set(edit @on_folders, folder, choice)
}

// Takes back the choices further down, except those on the `spared` folders. `names` has the paths
// of one folder, which may have moved.
pub fn Choices.clear_inside(edit self, names: [Text], pairs: [Pair], spared: Set<Text>) {
  claim every folder: Text {
    is_inside = not names.has(folder) and any name in names { folder.starts_with(name) }
    is_cleared = is_inside and not spared.has(folder)
    @on_folders.get(folder) == if is_cleared { none } else { (old @on_folders).get(folder) }
  }

  claim every place: Place {
    is_inside = any pair in pairs {
      pair.is_in_any(names) and pair.file(place.side)?.path == place.path
    }

    @on_files.get(place) == if is_inside { none } else { (old @on_files).get(place) }
  }

  @on_folders.retain((folder, _) => {
    names.has(folder) or spared.has(folder) or not names.any(name => folder.starts_with(name))
  })

  for pair in pairs {
    if pair.is_in_any(names) { @set_file(pair, none) }
  }
}

// The files that may be settled in bulk from a folder, which has these names.
pub fn Choices.governed_by(self, names: [Text], pairs: [Pair]) -> List<Pair> {
  // She has chosen nothing for them, except on this folder or one above it.
  claim every pair in result {
    every side: Side { @own_choice(pair, side) is none }
  }

  claim every pair in result {
    every folder, _ in @on_folders {
      if is_in(pair, folder) {
        any name in names { name.starts_with(folder) }
      }
    }
  }

  pairs.filter(pair => {
    pair.is_in_any(names) and @defers_to(names, pair, :left) and @defers_to(names, pair, :right)
  })
}

// What "Pick the newer side" chooses for a file that it governs. With none, it skips the file.
pub fn Choices.newer_pick(self, pair: Pair) -> Choice? {
  spec followed = @ruling(pair).choice()
  claim (result is none) == (pair.newer_side() is none or followed is some(:merge(_)))
  claim if result is some(pick) { pick.winner(pair) == pair.newer_side() }

  newer = try pair.newer_side()
  match @ruling(pair).choice() {
    some(:merge(_)) => none
    some(:wins(winner)) if winner != newer and pair.kind() is :moved_and_edited => :crossed(newer)
    else => :wins(newer)
  }
}

fn Choices.defers_to(self, names: [Text], pair: Pair, side: Side) -> Bool {
  if @own_choice(pair, side) is not none { return false }
  :inherited(_, folder) = @inherited_by(pair, side) else return true
  names.any(name => name.starts_with(folder))
}

fn set<K: Key + Copy, V: Copy + Owned>(edit all: Map<K, V>, key: K, wanted: V?) {
  from key

  if wanted is some(value) { all[key] = value } else { all.swap_remove(key) }
}

pub fn Choices.ruling(self, pair: Pair) -> Ruling {
  // A choice on a file beats every folder's. It only gives way to a different one on the same file.
  // If its row has changed, nothing decides it.
  claim every side: Side {
    if @own_choice(pair, side) is some(choice) {
      is_opposed = (@own_choice(pair, side.other()) else choice) != choice
      has_changed = @has_lapsed(pair, :left) or @has_lapsed(pair, :right)
      result == if has_changed { :changed } else if is_opposed { :disputed } else { :own(choice) }
    }
  }

  claim if every side: Side { @own_choice(pair, side) is none } { @follows_folders(pair, result) }

  if @has_lapsed(pair, :left) or @has_lapsed(pair, :right) { return :changed }
  match (@own_choice(pair, :left), @own_choice(pair, :right)) {
    (some(left), some(right)) if left != right => :disputed
    (some(choice), _) | (_, some(choice)) => :own(choice)
    (none, none) => reconcile(@inherited_by(pair, :left), @inherited_by(pair, :right))
  }
}

// The ruling on a file that has no choice of its own.
spec fn Choices.follows_folders(self, pair: Pair, ruling: Ruling) -> Bool {
  match ruling {
    :own(_) | :changed => false
    :undecided => every folder, _ in @on_folders { not is_in(pair, folder) }
    :inherited(choice, folder) => @on_folders.get(folder) == choice
      and @has_a_say(folder, pair)
      and every other, theirs in @on_folders {
        if @has_a_say(other, pair) { theirs == choice }
      }
    :disputed => any one, first in @on_folders {
      any other, second in @on_folders {
        @has_a_say(one, pair) and @has_a_say(other, pair) and first != second
      }
    }
  }
}

// The file is in this folder, and isn't in any folder further down that has a choice.
spec fn Choices.has_a_say(self, folder: Text, pair: Pair) -> Bool {
  is_in(pair, folder) and every inner, _ in @on_folders {
    if inner != folder and inner.starts_with(folder) { not is_in(pair, inner) }
  }
}

spec fn is_in(pair: Pair, folder: Text) -> Bool {
  (pair.left is some(left) and paths.holds(folder, left.path))
    or (pair.right is some(right) and paths.holds(folder, right.path))
}

fn Choices.own_choice(self, pair: Pair, side: Side) -> Choice? {
  @on_files.get(try pair.place(side))?.choice
}

// Whether this side's file has a choice that was made on other files than the pair's.
fn Choices.has_lapsed(self, pair: Pair, side: Side) -> Bool {
  place = pair.place(side) else return false
  @on_files.get(place) is some(made) and not made.counts_for(pair, side)
}

fn Choices.inherited_by(self, pair: Pair, side: Side) -> Ruling {
  @inherited(pair.file(side)?.path else return :undecided)
}

pub fn Choices.folder_ruling(self, folder: Str) -> Ruling {
  if @on_folders.get(folder) is some(choice) { :own(choice) } else { @inherited(folder) }
}

fn Choices.inherited(self, path: Str) -> Ruling {
  claim match result {
    :inherited(choice, folder) => @on_folders.get(folder) == choice
      and paths.holds(folder, path)
      and every other, _ in @on_folders {
        if paths.holds(other, path) { folder.starts_with(other) }
      }
    :undecided => every folder, _ in @on_folders { not paths.holds(folder, path) }
    else => false
  }

  @innermost([paths.top] + paths.folders_above(path))
}

// `folders` goes from the top down.
fn Choices.innermost(self, folders: [Text]) -> Ruling {
  // A folder's choice holds unless one further down has a choice too.
  claim every depth, folder in folders {
    if @on_folders.get(folder) is some(choice) {
      result == :inherited(choice, folder)
        or any deeper in depth + 1..folders.size { @on_folders.has(folders[deeper]) }
    }
  }

  claim (result is :undecided) == not folders.any(folder => @on_folders.has(folder))

  nearest = folders.last_where(folder => @on_folders.has(folder)) else return :undecided
  :inherited(@on_folders[nearest], nearest)
}

// A moved file is in a different folder on each side. If one of those is inside the other, it's the
// exception, and wins. If they're unrelated and disagree, only she can say.
fn reconcile(left: Ruling, right: Ruling) -> Ruling {
  :inherited(left_choice, left_folder) = left else return right
  :inherited(right_choice, right_folder) = right else return left
  if right_folder.starts_with(left_folder) { return right }
  if left_folder.starts_with(right_folder) or left_choice == right_choice {
    left
  } else {
    :disputed
  }
}
