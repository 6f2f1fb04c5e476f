// The comparison of the two listings, and what she has decided about it. This saves her choices and
// undoes them. What Compare makes of them is in outlook.stet.
import storage
import extra/undo
import ./progress
import ./rules/choices { Choice, Choices, Ruling }
import ./rules/facing { Facing }
import ./rules/matching { Comparison, Guess }
import ./rules/names { Casing }
import ./rules/pairs { Pair }
import ./rules/rejections
import ./rules/relisting
import ./rules/settlement
import ./saved_work { SavedDecisions }
import ./sources

pub data Decisions {
  choices: Choices = Choices {},
  rejected: List<Guess> = [],
  casing: Casing = :ignored,
}

// What a choice can be made on.
pub type Subject = file(Pair) | folder(Text)

var history = undo.History<Decisions>.new(max_steps: 100)
live saved = storage.slot("decisions", SavedDecisions {}, on.outside_change: @history.clear())

live current = Decisions { choices: @chosen, rejected: @rejected, casing: @saved.value.casing }

pub live chosen = up_to_date(saved_work.unpack(@saved.value).choices)
pub live rejected = @saved.value.rejected
pub live can_undo = @history.can_undo()
pub live can_redo = @history.can_redo()

live comparison = compare(@rejected)
pub live facing = Facing(@comparison)
pub live pairs = @comparison.pairs
pub live twins = @comparison.twins
pub live differences = @pairs.filter(pair => not pair.is_identical())
pub live outcomes = @differences.map(pair => (pair, decision(pair)))
pub live undecided = @outcomes.filter(it => it.1 is none).map(it => it.0)
pub live changed = @undecided.filter(pair => @chosen.ruling(pair) is :changed)

pub live settled =
  settlement.settle(@pairs, @twins, @chosen, @saved.value.casing, sources.tags, sources.left_out)

fn compare(without: [Guess]) -> Comparison {
  matching.compare(sources.files, sources.as_listed, rejected: without)
}

fn up_to_date(take made: Choices) -> Choices {
  if sources.predate_bases { saved_work.assume_bases(edit made, @pairs) }
  relisting.carry_over(made, @facing, sources.roots)
}

pub fn ruling(subject: Subject) -> Ruling {
  match subject {
    :file(pair) => @chosen.ruling(pair)
    :folder(folder) => @chosen.folder_ruling(folder)
  }
}

pub fn decision(pair: Pair) -> Choice? { settlement.decision(pair, @chosen) }

// The files that "Pick the newer side" would settle.
pub fn edited_in(folder: Text) -> List<Pair> {
  edited = @differences.filter(pair => @chosen.newer_pick(pair) is not none)
  @chosen.governed_by(@facing.names_of(folder), edited)
}

pub fn choose(subject: Subject, choice: Choice?) {
  change(it => match subject {
    :file(pair) => it.choices.set_file(pair, choice)
    :folder(folder) => for name in @facing.names_of(folder) { it.choices.set_folder(name, choice) }
  })
}

// Making the same choice again takes it back.
pub fn toggle(subject: Subject, choice: Choice) {
  choose(subject, if ruling(subject) == :own(choice) { none } else { choice })
}

pub fn choose_newer(folder: Text) {
  change(
    it => for pair in edited_in(folder) { it.choices.set_file(pair, @chosen.newer_pick(pair)) }
  )
}

pub fn clear_exceptions(folder: Text) {
  change(it => @facing.clear_exceptions(edit it.choices, folder, @differences, sources.left_out))
}

pub fn reject(guess: Pair) {
  [left, right] = guess.paths() else return
  after = compare(@rejected + [(left, right)])
  change(it => {
    it.rejected.push((left, right))
    rejections.reject(edit it.choices, @comparison, after)
  })
}

pub fn restore_guesses() {
  change(it => {
    it.rejected.clear()
    rejections.restore(edit it.choices, @comparison, compare([]))
  })
}

pub fn set_casing(casing: Casing) { change(it => it.casing = casing) }

pub fn undo_last() {
  if progress.is_locked() { return }
  var decisions = copy @current
  if @history.undo(edit decisions) { save(saved_work.pack(decisions)) }
}

pub fn redo_last() {
  if progress.is_locked() { return }
  var decisions = copy @current
  if @history.redo(edit decisions) { save(saved_work.pack(decisions)) }
}

pub fn forget() {
  if progress.is_locked() { return }
  @history.clear()
  save(SavedDecisions {})
}

// Saves the choices as they stand, with any bases that were only assumed. It's no step for Undo.
pub fn save_bases() {
  if progress.is_locked() { return }
  save_if_changed(@current)
}

fn change(make_change: fn(edit Decisions)) {
  if progress.is_locked() { return }
  var decisions = copy @current
  make_change(edit decisions)
  relisting.drop_leftovers(edit decisions.choices, @chosen, @facing)
  if decisions != @current { @history.record(@current) }
  save_if_changed(decisions)
}

fn save_if_changed(decisions: Decisions) {
  packed = saved_work.pack(decisions)
  if packed != @saved.value { save(packed) }
}

fn save(packed: SavedDecisions) { @saved.set(packed) }
