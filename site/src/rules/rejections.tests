// Chooses for the moved folders of generated listings, and then rejects guesses.
import random
import ./choices { Choice }
import ./facing { Facing }
import ./helpers
import ./matching { Guess }
import ./pairs { Pair }
import ./samples { Sample }
import ./settlement
import ./sides { Side }

// As a tick on the page does.
fn choose(edit chosen: Choices, found: Comparison, folder: Text, choice: Choice?) {
  for name in Facing(found).names_of(folder) { chosen.set_folder(name, choice) }
}

fn guesses(found: Comparison) -> List<Guess> {
  found.pairs.filter_map(pair => {
    if pair.paths() is [left, right] and left != right { (left, right) } else { none }
  })
}

fn gives_up(chosen: Choices, pair: Pair, side: Side) -> Bool {
  pair.file(side) is not none
    and not pair.is_alike()
    and settlement.decision(pair, chosen)?.winner(pair) == side.other()
}

test "a tick on a folder that turns out not to have moved covers only the winner's name" (
  seed: u32,
) {
  set_time_limit(120s)
  winner = each(Side.left, Side.right)
  for sample in samples.generate(seed, 2) {
    before = helpers.compared(sample.files)
    for guess in guesses(before) {
      after = helpers.compared(sample.files, [guess])
      for name, twin in before.twins.at(winner) {
        // Either name may still be the winner's for a folder that seems to have moved.
        if after.twins.at(winner).get(name) == twin or after.twins.at(winner).has(twin) { continue }
        var chosen = Choices {}
        choose(edit chosen, before, name, :wins(winner))
        part(edit chosen, before, after)
        for pair in after.pairs {
          expected: Choice? = if pair.is_in_any([name]) { :wins(winner) } else { none }
          expect chosen.ruling(pair).choice() == expected
        }
      }
    }
  }
}

// The sample's own choices, and one on each moved folder, under either of its names.
fn with_folders_chosen(edit rng: random.Rng, sample: Sample) -> Choices {
  options: List<Choice?> = [
    helpers.left_wins,
    helpers.right_wins,
    Choice.both,
    helpers.as_on_left,
    none,
  ]
  found = helpers.compared(sample.files)
  var chosen = copy sample.choices
  for name in found.twins.left.keys() + found.twins.right.keys() {
    choose(edit chosen, found, name, options[rng.below(options.size)])
  }

  chosen
}

test "rejecting spares the folders' other choices, and restoring brings back every one" (
  seed: u32,
) {
  set_time_limit(120s)
  var rng = random.new(seed)
  for sample in samples.generate(seed, 3) {
    at_first = helpers.compared(sample.files)
    made = with_folders_chosen(edit rng, sample)
    var chosen = copy made, now = copy at_first, rejected = List<Guess>()
    for _ in 0..=rng.below(4) {
      offered = guesses(now)
      if offered.is_empty() { break }
      rejected.push(offered[rng.below(offered.size)])
      after = helpers.compared(sample.files, rejected)
      earlier = copy chosen.on_folders
      part(edit chosen, now, after)
      for name, choice in earlier {
        if chosen.on_folders.get(name) == choice { continue }
        :wins(winner) = choice else panic("a merge or Keep both was changed")
        twin = now.twins.at(winner.other()).get(name) else panic("it was no losing side's name")
        expect after.twins.at(winner.other()).get(name) != twin

        // The winning side may have files of its own under that name.
        for pair in after.pairs.filter(it => it.file(winner)?.path.starts_with(name) == true) {
          was_given_up = gives_up(Choices { ..chosen, on_folders: earlier }, pair, winner)
          expect was_given_up or not gives_up(chosen, pair, winner)
        }
      }

      now = after
    }

    rejoin(edit chosen, now, at_first)
    expect chosen.on_folders == made.on_folders
  }
}
