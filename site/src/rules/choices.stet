// What she has chosen, and which of those choices decides each file.
import json { Json }
import ./pairs { Pair }
import ./paths
import ./sides { Place, Side }

// A winning side gives a file its name and its contents, or its absence. `both` keeps everything.
pub type Choice = wins(Side) | both
pub Choice is Json

// A file's choice is kept under each of its two paths, so it lasts if the file is paired anew.
pub data Choices { on_files: Map<Place, Choice> = Map(), on_folders: Map<Text, Choice> = Map() }
pub Choices is Json

pub type Ruling =
  | own(choice: Choice)
  | inherited(choice: Choice, folder: Text)
  | disputed
  | undecided

pub fn Ruling.choice(self) -> Choice? {
  match self {
    :own(choice) | :inherited(choice, _) => choice
    :disputed | :undecided => none
  }
}

// With none, the file goes back to following its folder.
pub fn Choices.set_file(edit self, pair: Pair, choice: Choice?) {
  claim every side: Side { pair.file(side) is none or @own_choice(pair, side) == choice }

  if pair.left is some(file) {
    set(edit @on_files, Place { side: :left, path: file.path }, choice)
  }

  if pair.right is some(file) {
    set(edit @on_files, Place { side: :right, path: file.path }, choice)
  }
}

pub fn Choices.set_folder(edit self, folder: Text, choice: Choice?) {
  // Choosing for a folder never wipes out an exception in it.
  claim every other, kept in old @on_folders { other == folder or @on_folders.get(other) == kept }
  claim identical(@on_files, old @on_files)

  set(edit @on_folders, folder, choice)
}

// Takes back the choices further down. `names` has the paths of one folder, which may have moved.
pub fn Choices.clear_inside(edit self, names: [Text], pairs: [Pair]) {
  @on_folders.retain(
    (folder, _) => names.has(folder) or not names.any(name => folder.starts_with(name))
  )
  for pair in pairs {
    if pair.is_in_any(names) { @set_file(pair, none) }
  }
}

fn set<K: Key + Copy>(edit choices: Map<K, Choice>, key: K, choice: Choice?) {
  from key

  if choice is some(chosen) { choices[key] = chosen } else { choices.swap_remove(key) }
}

pub fn Choices.ruling(self, pair: Pair) -> Ruling {
  // A choice on a file beats every folder's. It only gives way to a different one on the same file.
  claim every side: Side {
    if @own_choice(pair, side) is some(choice) {
      is_opposed = (@own_choice(pair, side.other()) else choice) != choice
      result == if is_opposed { :disputed } else { :own(choice) }
    }
  }

  match (@own_choice(pair, :left), @own_choice(pair, :right)) {
    (some(left), some(right)) if left != right => :disputed
    (some(choice), _) | (_, some(choice)) => :own(choice)
    (none, none) => reconcile(@inherited_by(pair, :left), @inherited_by(pair, :right))
  }
}

fn Choices.own_choice(self, pair: Pair, side: Side) -> Choice? {
  @on_files.get(Place { side, path: try pair.file(side)?.path })
}

fn Choices.inherited_by(self, pair: Pair, side: Side) -> Ruling {
  @inherited(pair.file(side)?.path else return :undecided)
}

pub fn Choices.folder_ruling(self, folder: Str) -> Ruling {
  if @on_folders.get(folder) is some(choice) { :own(choice) } else { @inherited(folder) }
}

fn Choices.inherited(self, path: Str) -> Ruling {
  @innermost([paths.top] + paths.folders_above(path))
}

// `folders` goes from the top down.
fn Choices.innermost(self, folders: [Text]) -> Ruling {
  // A folder's choice holds unless one further down has a choice too.
  claim every depth, folder in folders {
    if @on_folders.get(folder) is some(choice) {
      result == :inherited(choice, folder)
        or any deeper in depth + 1..folders.size { @on_folders.has(folders[deeper]) }
    }
  }

  claim (result is :undecided) == not folders.any(folder => @on_folders.has(folder))

  nearest = folders.last_where(folder => @on_folders.has(folder)) else return :undecided
  :inherited(@on_folders[nearest], nearest)
}

// A moved file is in a different folder on each side. If one of those is inside the other, it's the
// exception, and wins. If they're unrelated and disagree, only she can say.
fn reconcile(left: Ruling, right: Ruling) -> Ruling {
  :inherited(left_choice, left_folder) = left else return right
  :inherited(right_choice, right_folder) = right else return left
  if right_folder.starts_with(left_folder) { return right }
  if left_folder.starts_with(right_folder) or left_choice == right_choice {
    left
  } else {
    :disputed
  }
}
