// Chooses for the moved folders of generated listings, and then rejects guesses.
import random
import ./choices { Choice }
import ./facing { Facing }
import ./helpers
import ./matching { Guess }
import ./samples { Sample }
import ./settlement

// As a tick on the page does.
fn choose(edit chosen: Choices, found: Comparison, folder: Text, choice: Choice?) {
  for name in Facing(found).names_of(folder) { chosen.set_folder(name, choice) }
}

fn guesses(found: Comparison) -> List<Guess> {
  found.pairs.filter_map(pair => {
    if pair.paths() is [left, right] and left != right { (left, right) } else { none }
  })
}

fn loses(chosen: Choices, pair: Pair, side: Side) -> Bool {
  pair.file(side) is not none
    and not pair.is_alike()
    and settlement.decision(pair, chosen)?.winner(pair) == side.other()
}

test "a tick on a folder that turns out not to have moved covers only the winner's name" (
  seed: u32,
) {
  set_time_limit(120s)
  winner = each(Side.left, Side.right)
  for sample in samples.generate(seed, 2) {
    before = helpers.compared(sample.files)
    for guess in guesses(before) {
      after = helpers.compared(sample.files, [guess])
      for name, twin in before.twins.at(winner) {
        // If two folders swapped names, each name is the winner's.
        if after.twins.at(winner).get(name) == twin or before.twins.at(winner).has(twin) {
          continue
        }

        var chosen = Choices {}
        choose(edit chosen, before, name, :wins(winner))
        reject(edit chosen, before, after)
        for pair in after.pairs {
          expected: Choice? = if pair.is_in_any([name]) { :wins(winner) } else { none }
          expect chosen.ruling(pair).choice() == expected
        }
      }
    }
  }
}

// The sample's own choices, and one on each moved folder, under either of its names.
fn with_folders_chosen(edit rng: random.Rng, sample: Sample) -> Choices {
  options: List<Choice?> = [
    helpers.left_wins,
    helpers.right_wins,
    Choice.both,
    helpers.as_on_left,
    none,
  ]
  found = helpers.compared(sample.files)
  var chosen = copy sample.choices
  for name in found.twins.left.keys() + found.twins.right.keys() {
    choose(edit chosen, found, name, options[rng.below(options.size)])
  }

  chosen
}

test "rejecting spares the folders' other choices, and restoring brings back every one" (
  seed: u32,
) {
  set_time_limit(120s)
  var rng = random.new(seed)
  for sample in samples.generate(seed, 3) {
    at_first = helpers.compared(sample.files)
    made = with_folders_chosen(edit rng, sample)
    var chosen = copy made, now = copy at_first, rejected = List<Guess>()
    var came_apart = List<Pair>()
    for _ in 0..=rng.below(4) {
      offered = guesses(now)
      if offered.is_empty() { break }
      rejected.push(offered[rng.below(offered.size)])
      after = helpers.compared(sample.files, rejected)
      earlier = copy chosen.on_folders
      reject(edit chosen, now, after)
      for name, choice in earlier {
        if chosen.on_folders.get(name) == choice { continue }
        :wins(winner) = choice else panic("a merge or Keep both was changed")
        twin = now.twins.at(winner.other()).get(name) else panic("it was no losing side's name")
        expect after.twins.at(winner.other()).get(name) != twin

        // The winning side may have files of its own under that name.
        for pair in after.pairs.filter(it => it.file(winner)?.path.starts_with(name) == true) {
          was_given_up = loses(Choices { ..chosen, on_folders: earlier }, pair, winner)
          expect was_given_up or not loses(chosen, pair, winner)
        }
      }

      came_apart += now.pairs.filter(pair => not after.pairs.has(pair))
      now = after
    }

    restore(edit chosen, now, at_first)
    expect chosen.on_folders == made.on_folders
    for pair in at_first.pairs {
      // A lone file that she chose to delete loses that choice if a rejection gives it a twin.
      is_lone_loser = pair.kind() is :only(side) and made.ruling(pair) == :own(:wins(side.other()))
      expect chosen.ruling(pair) == made.ruling(pair) or (is_lone_loser and came_apart.has(pair))
    }
  }
}
