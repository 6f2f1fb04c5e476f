// What becomes of her choices when she rejects a guess, or restores those that she rejected.
import ./choices { Choices }
import ./matching { Comparison }

// Other pairs may come apart too, if a folder no longer seems to have moved.
pub fn part(edit chosen: Choices, before: Comparison, after: Comparison) {
  lasting = Set.of(after.pairs)
  for pair in before.pairs {
    if not lasting.has(pair) { chosen.separate(pair) }
  }
}

pub fn rejoin(edit chosen: Choices, _before: Comparison, _after: Comparison) { chosen.rejoin_all() }
