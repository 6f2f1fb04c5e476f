// The form in which the browser keeps her decisions. It has to stay as it is, so that her work
// opens.
import json { Json }
import ./rules/bases { Basis }
import ./rules/choices { Choice, Choices, FileChoice, SetAside }
import ./rules/matching { Guess }
import ./rules/names { Casing }
import ./rules/sides { Place }
import ./session { Decisions }

pub data SavedDecisions {
  choices: SavedChoices = SavedChoices {},
  rejected: List<Guess> = [],
  casing: Casing = :ignored,
}

pub SavedDecisions is Json

// The bases have a map of their own, since choices were being saved before they had any.
pub data SavedChoices {
  on_files: Map<Place, Choice> = Map(),
  made_on: Map<Place, Basis> = Map(),
  on_folders: Map<Text, Choice> = Map(),
  set_aside: List<SetAside> = [],
}

pub SavedChoices is Json

pub fn pack(decisions: Decisions) -> SavedDecisions {
  chosen = decisions.choices
  var saved = SavedChoices { on_folders: chosen.on_folders, set_aside: chosen.set_aside }
  for place, made in chosen.on_files {
    saved.on_files[place] = made.choice
    if made.basis is some(basis) { saved.made_on[place] = basis }
  }

  SavedDecisions { choices: saved, rejected: decisions.rejected, casing: decisions.casing }
}

pub fn unpack(decisions: SavedDecisions) -> Decisions {
  saved = decisions.choices
  var chosen = Choices { on_folders: saved.on_folders, set_aside: saved.set_aside }
  for place, choice in saved.on_files {
    chosen.on_files[place] = FileChoice { choice, basis: saved.made_on.get(place) }
  }

  Decisions { choices: chosen, rejected: decisions.rejected, casing: decisions.casing }
}

pub proof fn packing_loses_nothing(decisions: Decisions) {
  claim unpack(pack(decisions)) == decisions
}
