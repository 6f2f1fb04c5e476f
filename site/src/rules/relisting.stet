// Keeps each file's choice with its row when the listings change. Otherwise that row would seem
// never to have had one, and would follow its folder.
import ./bases { Basis, Version }
import ./choices { Choices }
import ./facing { Facing }
import ./sides { Place, Sided }

pub fn carry_over(saved: Choices, facing: Facing, roots: Sided<Text>) -> Choices {
  claim result.on_folders == saved.on_folders

  // No choice is made up, or is taken to have been made on other files.
  claim every place, choice in result.on_files {
    any before, same in saved.on_files {
      same == choice and result.made_on.get(place) == saved.made_on.get(before)
    }
  }

  var carried = Choices { ..saved, on_files: Map(), made_on: Map() }
  places = new_places(saved, facing, roots)
  for place, before in places {
    invariant every done, _ in carried.made_on { carried.on_files.has(done) }
    invariant every done, choice in carried.on_files {
      not _rest.has(done)
        and places.get(done) is some(origin)
        and saved.on_files.get(origin) == choice
        and carried.made_on.get(done) == saved.made_on.get(origin)
    }

    carried.on_files[place] = saved.on_files[before]
    if saved.made_on.get(before) is some(basis) { carried.made_on[place] = basis }
  }

  carried
}

// Where each choice was saved, by where it belongs now. A file's own choice comes before any other.
fn new_places(saved: Choices, facing: Facing, roots: Sided<Text>) -> Map<Place, Place> {
  var places = Map<Place, Place>(), strays = List<Place>()
  for before, _ in saved.on_files {
    place = if saved.made_on.get(before) is some(basis) {
      own_file(basis, facing, roots)
    } else {
      before
    }

    if place is some(found) { places[found] = before } else { strays.push(before) }
  }

  for before in strays {
    wanted = stand_ins(saved.made_on[before], facing)
    places[wanted.first_where(place => not places.has(place)) else continue] = before
  }

  places
}

// The file that has the same full path, which may start from another folder now.
fn own_file(basis: Basis, facing: Facing, roots: Sided<Text>) -> Place? {
  full_path = basis.root + try basis.at(basis.side)?.path
  facing.pair(basis.side, try full_path.strip_prefix(roots.at(basis.side)))?.place(basis.side)
}

// No file has that full path now. If the file was alone, the other side may have the only one in
// its row. As a last resort the choice waits under the full path, which no row has.
fn stand_ins(basis: Basis, facing: Facing) -> List<Place> {
  (side, other) = (basis.side, basis.side.other())
  path = basis.at(side)?.path else return []
  var places: List<Place> = [Place { side, path }, Place { side, path: basis.root + path }]
  if basis.at(other) is none and facing.pair(other, path)?.kind() == :only(other) {
    places.insert(0, Place { side: other, path })
  }

  places
}

// When she clears or replaces a choice, it goes for a twin that has no row to clear it on, too.
pub fn drop_leftovers(edit after: Choices, before: Choices, facing: Facing) {
  var ended = Set<(Version?, Version?)>()
  for place, basis in before.made_on {
    if after.made_on.get(place)?.row() != basis.row() { ended.add(basis.row()) }
  }

  for place, basis in before.made_on {
    has_row = facing.pair(place.side, place.path)?.is_identical() == false
    if not has_row and ended.has(basis.row()) {
      after.on_files.swap_remove(place)
      after.made_on.swap_remove(place)
    }
  }
}
