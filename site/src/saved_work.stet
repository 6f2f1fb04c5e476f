// What it takes for her saved work to open, whichever version of the page saved it. None of this
// can change without losing someone's choices or ticks.
import crc
import json { Json }
import ./instructions
import ./rules/bases { Basis }
import ./rules/choices { Choice, Choices, FileChoice, SetAside }
import ./rules/matching { Guess }
import ./rules/names { Casing }
import ./rules/pairs { Pair }
import ./rules/sides { Place, Side, Sided }
import ./rules/steps { Step }
import ./session { Decisions }

pub data SavedDecisions {
  choices: SavedChoices = SavedChoices {},
  rejected: List<Guess> = [],
  casing: Casing = :ignored,
}

pub SavedDecisions is Json

// The bases have a map of their own, since choices were being saved before they had any.
pub data SavedChoices {
  on_files: Map<Place, Choice> = Map(),
  made_on: Map<Place, Basis> = Map(),
  on_folders: Map<Text, Choice> = Map(),
  set_aside: List<SetAside> = [],
}

pub SavedChoices is Json

pub fn pack(decisions: Decisions) -> SavedDecisions {
  claim says_the_same(result, decisions)

  chosen = decisions.choices
  var saved = SavedChoices { on_folders: chosen.on_folders, set_aside: chosen.set_aside }
  for place, made in chosen.on_files {
    invariant every it: Place {
      done = if _rest.has(it) { none } else { chosen.on_files.get(it) }
      saved.on_files.get(it) == done?.choice and saved.made_on.get(it) == done?.basis
    }

    saved.on_files[place] = made.choice
    if made.basis is some(basis) { saved.made_on[place] = basis }
  }

  SavedDecisions { choices: saved, rejected: decisions.rejected, casing: decisions.casing }
}

pub fn unpack(decisions: SavedDecisions) -> Decisions {
  claim says_the_same(decisions, result)

  saved = decisions.choices
  var chosen = Choices { on_folders: saved.on_folders, set_aside: saved.set_aside }
  for place, choice in saved.on_files {
    chosen.on_files[place] = FileChoice { choice, basis: saved.made_on.get(place) }
  }

  Decisions { choices: chosen, rejected: decisions.rejected, casing: decisions.casing }
}

// A basis with no choice decides nothing, so it doesn't count.
spec fn says_the_same(saved: SavedDecisions, opened: Decisions) -> Bool {
  saved.rejected == opened.rejected
    and saved.casing == opened.casing
    and saved.choices.on_folders == opened.choices.on_folders
    and saved.choices.set_aside == opened.choices.set_aside
    and every place: Place {
      made = opened.choices.on_files.get(place)
      saved.choices.on_files.get(place) == made?.choice
        and if made is some(it) { saved.choices.made_on.get(place) == it.basis }
    }
}

// An earlier version of the page saved no bases. Its choices are taken to be made on the listings
// that were saved with them, which give these pairs. That only holds until a listing changes, so
// `sources.change` first has the bases saved, and then marks the listings as no longer those.
pub fn assume_bases(edit chosen: Choices, pairs: [Pair]) {
  for pair in pairs {
    for side in Side.all {
      place = pair.place(side) else continue
      if edit chosen.on_files.get(place) is some(made) and made.basis is none {
        made.basis = Basis(pair, side)
      }
    }
  }
}

// Saved ticks are known by this sum of their checklist, as the first version of the page worded it.
// That began with this line, had no caution, and called any later date newer.
pub fn fingerprint(all: [Step], names: Sided<Text>) -> u32 {
  first_line = "Do these in order, and make any folder that's missing as you go.\n"
  crc.crc32(0, first_line + instructions.numbered(all.map(with_later_as_newer), names))
}

fn with_later_as_newer(step: Step) -> Step {
  :replace(loser) = step.verb else return step
  Step { ..step, replaces_newer: loser.modified > step.load.files[0].stamp.modified }
}
