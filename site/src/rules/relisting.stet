// Keeps each file's choice with its row when the listings change. Otherwise that row would seem
// never to have had one, and would follow its folder.
import ./bases { Basis, Version }
import ./choices { Choices }
import ./facing { Facing }
import ./sides { Place, Sided }

pub fn carry_over(saved: Choices, facing: Facing, roots: Sided<Text>) -> Choices {
  claim result.on_folders == saved.on_folders

  // No choice is made up, or is taken to have been made on other files.
  claim every _, made in result.on_files {
    any _, same in saved.on_files { same == made }
  }

  var carried = Choices { ..saved, on_files: Map() }
  for place, before in new_places(saved, facing, roots) {
    carried.on_files[place] = saved.on_files[before]
  }

  carried
}

// Where each choice was saved, by where it belongs now. A file's own choice comes before any other.
fn new_places(saved: Choices, facing: Facing, roots: Sided<Text>) -> Map<Place, Place> {
  var places = Map<Place, Place>(), strays = List<(Place, Basis)>()
  for before, made in saved.on_files {
    match made.basis {
      none => places[before] = before
      some(basis) if own_file(basis, facing, roots) is some(found) => places[found] = before
      some(basis) => strays.push((before, basis))
    }
  }

  for (before, basis) in strays {
    wanted = stand_ins(basis, facing)
    places[wanted.first_where(place => not places.has(place)) else continue] = before
  }

  places
}

// The file that has the same full path, which may start from another folder now.
fn own_file(basis: Basis, facing: Facing, roots: Sided<Text>) -> Place? {
  full_path = basis.root + try basis.at(basis.side)?.path
  facing.pair(basis.side, try full_path.strip_prefix(roots.at(basis.side)))?.place(basis.side)
}

// No file has that full path now. If the file was alone, the other side may have the only one in
// its row. As a last resort the choice waits under the full path, which no row has.
fn stand_ins(basis: Basis, facing: Facing) -> List<Place> {
  (side, other) = (basis.side, basis.side.other())
  path = basis.at(side)?.path else return []
  var places: List<Place> = [Place { side, path }, Place { side, path: basis.root + path }]
  if basis.at(other) is none and facing.pair(other, path)?.kind() == :only(other) {
    places.insert(0, Place { side: other, path })
  }

  places
}

// When she clears or replaces a choice, it goes for a twin that has no row to clear it on, too.
pub fn drop_leftovers(edit after: Choices, before: Choices, facing: Facing) {
  var ended = Set<(Version?, Version?)>()
  for place, made in before.on_files {
    basis = made.basis else continue
    if after.on_files.get(place)?.basis?.row() != basis.row() { ended.add(basis.row()) }
  }

  for place, made in before.on_files {
    basis = made.basis else continue
    has_row = facing.pair(place.side, place.path)?.is_identical() == false
    if not has_row and ended.has(basis.row()) { after.on_files.swap_remove(place) }
  }
}
