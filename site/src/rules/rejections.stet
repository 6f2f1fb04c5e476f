// What becomes of her choices when she rejects a guess, or restores those that she rejected.
import ./choices { Choices, FileChoice, SetAside }
import ./matching { Comparison }
import ./pairs { Pair }
import ./sides { Side }

// Other pairs may come apart too, if a folder no longer seems to have moved.
pub fn reject(edit chosen: Choices, before: Comparison, after: Comparison) {
  // No folder gets a choice that it didn't have, or loses a merge or "Keep both".
  claim every name: Text {
    was = (old chosen.on_folders).get(name)
    chosen.on_folders.get(name) == was
      or (was is some(:wins(_)) and not chosen.on_folders.has(name))
  }

  lasting = Set.of(after.pairs)
  for pair in before.pairs {
    if not lasting.has(pair) { part_files(edit chosen, pair) }
  }

  for loser in Side.all {
    for name, twin in before.twins.at(loser) {
      if after.twins.at(loser).get(name) == twin { continue }

      // As after a swap, the name may also be the winner's for another folder.
      if before.twins.at(loser.other()).has(name) { continue }
      set_winner_aside(edit chosen, name, twin, loser.other(), after.pairs)
    }
  }
}

// Every rejected guess is restored at once.
pub fn restore(edit chosen: Choices, before: Comparison, after: Comparison) {
  for _, edit made in chosen.on_files { set_parted(edit made, false) }
  bring_winners_back(edit chosen, before, after)
}

// When a pair turns out to be two files, the loser goes back to following its folder. Otherwise
// what only renamed or replaced it would now delete it.
fn part_files(edit chosen: Choices, pair: Pair) {
  :own(choice) = chosen.ruling(pair) else return
  for side in Side.all {
    place = pair.place(side) else continue
    if choice.winner(pair) == side.other() { chosen.on_files.swap_remove(place) }
    if edit chosen.on_files.get(place) is some(made) { set_parted(edit made, true) }
  }
}

fn set_parted(edit made: FileChoice, is_parted: Bool) {
  if edit made.basis is some(basis) { basis.is_parted = is_parted }
}

// The losing side's name goes back to following the folders above it. Otherwise what only renamed
// its files would now delete them.
fn set_winner_aside(edit chosen: Choices, name: Text, twin: Text, winner: Side, pairs: [Pair]) {
  if chosen.on_folders.get(name) != :wins(winner) { return }
  var trial = copy chosen
  trial.set_folder(name, none)
  trial.set_aside.push(SetAside { name, winner, twin, on_twin: chosen.on_folders.get(twin) })

  // The winner may have files of its own under that name, which she chose to keep.
  own = pairs.filter(pair => pair.file(winner)?.path.starts_with(name) == true)
  kept = own.filter(pair => not gives_up(chosen, pair, winner))
  if not kept.any(pair => gives_up(trial, pair, winner)) { chosen = trial }
}

fn gives_up(chosen: Choices, pair: Pair, side: Side) -> Bool {
  not pair.is_alike() and chosen.ruling(pair).choice()?.winner(pair) == side.other()
}

// A name gets its winner back, unless she has since chosen otherwise for it or for its twin, or a
// new listing has left nothing there to pair again.
fn bring_winners_back(edit chosen: Choices, before: Comparison, after: Comparison) {
  apart = Set.of(before.pairs)
  paired_again = after.pairs.filter(pair => not apart.has(pair))
  for it in reverse replace(edit chosen.set_aside, []) {
    if chosen.on_folders.has(it.name) or chosen.on_folders.get(it.twin) != it.on_twin { continue }
    has_moved_again = after.twins.at(it.winner).get(it.twin) == it.name
    if has_moved_again or paired_again.any(pair => pair.is_in_any([it.name, it.twin])) {
      chosen.set_folder(it.name, :wins(it.winner))
    }
  }
}
