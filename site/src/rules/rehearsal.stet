// Plays a checklist through on a model of the two disks. The planner is free to be clever, since
// nothing that it proposes is shown until it has passed here.
import ./names { Casing }
import ./sides { Place }

pub type Action =
  | copy_file(from: Place, to: Place)
  | move_file(from: Place, to: Place)
  | delete_file(from: Place)

// A file's contents are known by the place where they were listed.
pub type Contents = Place
pub type Disks = Map<Place, Contents>

// The contents that she has chosen to keep are those that are anywhere in `finish`. Those that are
// left out aren't in it, since they may go along with a folder, but they're spared just the same.
pub data Goal { start: Disks, finish: Disks, casing: Casing, left_out: List<Contents> = [] }

pub spec fn is_safe(goal: Goal, actions: [Action]) -> Bool {
  (every step in 0..actions.size { spares_kept_files(goal, actions, step) })
    and (every step in 0..actions.size { not copies_left_out(goal, actions, step) })
    and every place: Place {
      found = held(goal.start, actions, actions.size, place)
      goal.finish.get(place) == if is_left_out(goal, found) { none } else { found }
    }
}

spec fn is_left_out(goal: Goal, found: Contents?) -> Bool {
  found is some(contents) and goal.left_out.has(contents)
}

spec fn copies_left_out(goal: Goal, actions: [Action], step: Int) -> Bool {
  require 0 <= step < actions.size

  actions[step] is :copy_file(from, _) and is_left_out(goal, held(goal.start, actions, step, from))
}

spec fn is_spared(goal: Goal, contents: Contents) -> Bool {
  opaque

  goal.finish.values().has(contents) or goal.left_out.has(contents)
}

fn spared(goal: Goal) -> Set<Contents> {
  claim every contents: Contents { result.has(contents) == is_spared(goal, contents) }

  Set.of(goal.finish.values() + goal.left_out)
}

// Wherever a kept or left-out file is, this step doesn't write there, under any spelling. Afterward
// the file is still there, or is where the step moved it.
spec fn spares_kept_files(goal: Goal, actions: [Action], step: Int) -> Bool {
  require 0 <= step < actions.size

  action = actions[step]
  every place: Place {
    if held(goal.start, actions, step, place) is some(contents) and is_spared(goal, contents) {
      next_place = if action is :move_file(from, to) and from == place { to } else { place }
      held(goal.start, actions, step + 1, next_place) == contents
        and if action.target() is some(to) { slot(to, goal.casing) != slot(place, goal.casing) }
    }
  }
}

// What's at a place once the first `done` actions have been carried out, with no care taken.
spec fn held(start: Disks, actions: [Action], done: Int, place: Place) -> Contents? {
  require 0 <= done <= actions.size
  decreases done

  if done == 0 { return start.get(place) }
  match actions[done - 1] {
    :copy_file(from, to) | :move_file(from, to) if to == place =>
      held(start, actions, done - 1, from)
    :move_file(from, _) | :delete_file(from) if from == place => none
    else => held(start, actions, done - 1, place)
  }
}

fn Action.target(self) -> Place? {
  match self {
    :copy_file(_, to) | :move_file(_, to) => to
    :delete_file(_) => none
  }
}

fn Action.source(self) -> Place {
  match self {
    :copy_file(from, _) | :move_file(from, _) | :delete_file(from) => from
  }
}

// Places that have the same slot are one place to the disk.
fn slot(place: Place, casing: Casing) -> Place { Place { ..place, path: casing.key(place.path) } }

pub fn passes(goal: Goal, actions: [Action]) -> Bool {
  claim if result { is_safe(goal, actions) }

  kept = spared(goal)
  left_out = Set.of(goal.left_out)
  spellings = places_by_slot(goal, actions)
  var disks = goal.start
  for step, action in actions {
    invariant every place: Place { disks.get(place) == held(goal.start, actions, step, place) }
    invariant every place, _ in disks { is_listed(spellings, place, goal.casing) }
    invariant every earlier in 0..step { spares_kept_files(goal, actions, earlier) }
    invariant every earlier in 0..step { not copies_left_out(goal, actions, earlier) }

    from = action.source()
    contents = copy disks.get(from) else return false
    if action is :copy_file(..) and left_out.has(contents) { return false }
    if action.target() is some(to) {
      if spellings[slot(to, goal.casing)].any(place => holds_any(disks, place, kept)) {
        return false
      }

      if action is :move_file(..) { disks.swap_remove(from) }
      disks[to] = contents
    } else {
      if kept.has(contents) { return false }
      disks.swap_remove(from)
    }
  }

  disks.retain((_, contents) => not left_out.has(contents))
  disks == goal.finish
}

fn holds_any(disks: Disks, place: Place, kept: Set<Contents>) -> Bool {
  kept.has(disks.get(place) else return false)
}

// Every place that ever holds a file.
fn places_by_slot(goal: Goal, actions: [Action]) -> Map<Place, List<Place>> {
  claim every place, _ in goal.start { is_listed(result, place, goal.casing) }
  claim every action in actions {
    if action.target() is some(to) { is_listed(result, to, goal.casing) }
  }

  places = goal.start.keys() + actions.filter_map(action => action.target())
  var spellings = Map<Place, List<Place>>()
  for at, place in places {
    invariant every i in 0..at { is_listed(spellings, places[i], goal.casing) }

    spellings.get_or_insert(slot(place, goal.casing), []).push(place)
  }

  spellings
}

spec fn is_listed(spellings: Map<Place, List<Place>>, place: Place, casing: Casing) -> Bool {
  spellings.get(slot(place, casing)) is some(places) and places.has(place)
}
