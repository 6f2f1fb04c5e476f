// What becomes of every file, given her choices.
import ./bases { version }
import ./choices { Choice, Choices }
import ./exclusions { LeftOut }
import ./moved_folders { Twins }
import ./names { Casing, Names }
import ./pairs { File, Pair }
import ./sides { Place, Side, Sided }

// A file that both folders will have, at `path`. It takes the place of its twin on the other side.
// `is_older` says that the other file of its pair is known to be newer. `wanted` is the path that
// her choice gives it.
pub data Kept { side: Side, file: File, twin: File?, is_older: Bool, wanted: Text, path: Text }

pub data Dropped { side: Side, file: File }

// The untouched pairs are identical already, or are undecided. The left-out files are in no pair,
// but they're on the disks too.
pub data Settlement {
  casing: Casing,
  kept: List<Kept>,
  dropped: List<Dropped>,
  untouched: List<Pair>,
  left_out: Sided<LeftOut>,
}

// Whether it had to give up its name to another file.
pub fn Kept.is_displaced(self) -> Bool { @path != @wanted }

pub fn Kept.needs_copy(self) -> Bool { @twin?.stamp != @file.stamp }

// `tags` go into the names of files that can't keep their own.
pub fn settle(
  pairs: [Pair],
  twins: Twins,
  choices: Choices,
  casing: Casing,
  tags: Sided<Text>,
  left_out: Sided<LeftOut> = exclusions.nothing,
) -> Settlement {
  claim result.follows(pairs, twins, choices)

  // Whatever she chose for its folders, a file that she ticked to keep is never deleted or
  // replaced.
  claim every dropped in result.dropped { not is_ticked(dropped.side, dropped.file, choices) }
  claim every kept in result.kept {
    if kept.twin is some(twin) { not is_ticked(kept.side.other(), twin, choices) }
  }

  // However the listings have changed, a choice on a file only costs the version that she gave up.
  claim every it in result.dropped { was_given_up(it.side, it.file, pairs, choices) }
  claim every kept in result.kept {
    if kept.twin is some(twin) { was_given_up(kept.side.other(), twin, pairs, choices) }
  }

  claim keep_their_names(result.kept, result.untouched, left_out, casing)
  claim have_free_names(result.kept, result.untouched, left_out, casing)
  claim result.casing == casing and result.left_out == left_out

  untouched = pairs.filter(pair => decision(pair, choices) is none)
  dropped = lone_losers(pairs, choices)
  var kept = winners(pairs, twins, choices)
  spec unnamed = kept
  give_free_names(edit kept, untouched, left_out, casing, tags)
  proof names_make_no_difference(unnamed, kept, pairs, twins, choices)
  Settlement { casing, kept, dropped, untouched, left_out }
}

pub spec fn Settlement.follows(self, pairs: [Pair], twins: Twins, choices: Choices) -> Bool {
  are_the_winners(@kept, pairs, twins, choices)
    and are_the_lone_losers(@dropped, pairs, choices)
    and every pair: Pair {
      @untouched.has(pair) == (pairs.has(pair) and decision(pair, choices) is none)
    }
}

// Every file on a winning side is kept once, and nothing else is.
spec fn are_the_winners(all: [Kept], pairs: [Pair], twins: Twins, choices: Choices) -> Bool {
  has_each_winner(all, pairs, twins, choices)
    and has_only_winners(all, pairs, twins, choices)
    and has_no_repeats(all, pairs)
    and all.size == pairs.sum(pair => winners_in(pair, decision(pair, choices)))
}

spec fn has_each_winner(all: [Kept], pairs: [Pair], twins: Twins, choices: Choices) -> Bool {
  opaque

  every pair in pairs {
    every side: Side {
      if pair.file(side) is not none and decision(pair, choices) is some(choice) {
        choice.winner(pair) == side.other()
          or any kept in all { kept.side == side and kept.comes_from(pair, choice, twins) }
      }
    }
  }
}

spec fn has_only_winners(all: [Kept], pairs: [Pair], twins: Twins, choices: Choices) -> Bool {
  opaque

  every kept in all {
    any pair in pairs {
      decision(pair, choices) is some(choice) and kept.comes_from(pair, choice, twins)
    }
  }
}

// No file is kept twice, unless two pairs have it.
spec fn has_no_repeats(all: [Kept], pairs: [Pair]) -> Bool {
  opaque

  if share_no_file(pairs) {
    every at, kept in all {
      every earlier in 0..at {
        all[earlier].side != kept.side or all[earlier].file != kept.file
      }
    }
  }
}

pub spec fn share_no_file(pairs: [Pair]) -> Bool {
  every at, pair in pairs {
    every earlier in 0..at {
      every side: Side {
        pair.file(side) is none or pair.file(side) != pairs[earlier].file(side)
      }
    }
  }
}

proof fn names_make_no_difference(
  before: [Kept],
  after: [Kept],
  pairs: [Pair],
  twins: Twins,
  choices: Choices,
) {
  require are_the_winners(before, pairs, twins, choices), after.size == before.size
  require every i, kept in before { after[i] == Kept { ..kept, path: after[i].path } }
  claim has_each_winner(after, pairs, twins, choices)
  claim has_only_winners(after, pairs, twins, choices)
  claim has_no_repeats(after, pairs)
}

// A file is dropped just if the other side won, and doesn't have it.
spec fn are_the_lone_losers(all: [Dropped], pairs: [Pair], choices: Choices) -> Bool {
  every dropped: Dropped {
    all.has(dropped) == any pair in pairs {
      winner = dropped.side.other()
      pair.file(dropped.side) == dropped.file
        and pair.file(winner) is none
        and decision(pair, choices)?.winner(pair) == winner
    }
  }
}

// A winner replaces the loser of its own pair. If both are kept, neither replaces anything.
spec fn Kept.comes_from(self, pair: Pair, choice: Choice, twins: Twins) -> Bool {
  pair.file(@side) == @file
    and @is_older == (pair.newer_side() == @side.other())
    and choice.path_for(pair, @side, twins) == @wanted
    and match choice.winner(pair) {
      some(winner) => winner == @side and @twin == pair.file(winner.other())
      none => @twin is none
    }
}

spec fn winners_in(pair: Pair, decision: Choice?) -> Int {
  choice = decision else return 0
  (if pair.left is not none and choice.winner(pair) != :right { 1 } else { 0 })
    + (if pair.right is not none and choice.winner(pair) != :left { 1 } else { 0 })
}

spec fn is_ticked(side: Side, file: File, choices: Choices) -> Bool {
  choices.on_files.get(Place { side, path: file.path })?.choice is some(choice)
    and (choice == :wins(side) or choice == :crossed(side) or choice is :both | :carried(_))
}

// Any choice on the file or its twin is for the other side, and was made on these very versions.
spec fn was_given_up(loser: Side, file: File, pairs: [Pair], choices: Choices) -> Bool {
  any pair in pairs {
    pair.file(loser) == file and every side: Side {
      if pair.place(side) is some(place) and choices.on_files.get(place) is some(made) {
        made.choice.winner(pair) == loser.other()
          and made.basis is some(basis)
          and basis.left == version(pair, :left)
          and basis.right == version(pair, :right)
          and if basis.were_alike { pair.file(loser.other())?.stamp == file.stamp }
      }
    }
  }
}

// A file gets the name that it wants, unless one that's untouched, is left out or has kept its own
// is in the way.
spec fn keep_their_names(
  all: [Kept],
  untouched: [Pair],
  left_out: Sided<LeftOut>,
  casing: Casing,
) -> Bool {
  opaque

  every kept in all {
    kept.path == kept.wanted
      or is_blocked_by_any(untouched, left_out, kept.wanted, casing)
      or any other in all {
        other.path == other.wanted and casing.blocks(other.path, kept.wanted)
      }
  }
}

// No kept file gets a name that another file will have.
pub spec fn have_free_names(
  all: [Kept],
  untouched: [Pair],
  left_out: Sided<LeftOut>,
  casing: Casing,
) -> Bool {
  opaque

  every at, kept in all {
    not is_blocked_by_any(untouched, left_out, kept.path, casing)
      and every earlier in 0..at { casing.key(all[earlier].path) != casing.key(kept.path) }
  }
}

spec fn is_blocked_by_any(
  untouched: [Pair],
  left_out: Sided<LeftOut>,
  path: Text,
  casing: Casing,
) -> Bool {
  (any file in exclusions.paths_in(left_out) { casing.blocks(file, path) })
    or any pair in untouched {
      (pair.left is some(left) and casing.blocks(left.path, path))
        or (pair.right is some(right) and casing.blocks(right.path, path))
    }
}

pub fn decision(pair: Pair, choices: Choices) -> Choice? {
  claim match choices.ruling(pair) {
    :own(choice) | :inherited(choice, _) if pair.left != pair.right => result
      == if choice.cannot_tell(pair) { none } else { choice }
    else => result is none
  }

  // No file is decided against a choice that she made on it.
  claim every side: Side {
    if pair.file(side) is some(file)
        and choices.on_files.get(Place { side, path: file.path }) is some(own) {
      result is none or result == own.choice
    }
  }

  if pair.is_identical() { return none }
  choice = try choices.ruling(pair).choice()
  if choice.cannot_tell(pair) { none } else { choice }
}

fn winners(pairs: [Pair], twins: Twins, choices: Choices) -> List<Kept> {
  claim has_each_winner(result, pairs, twins, choices)
  claim has_only_winners(result, pairs, twins, choices)
  claim has_no_repeats(result, pairs)
  claim result.size == pairs.sum(pair => winners_in(pair, decision(pair, choices)))
  claim every kept in result { kept.path == kept.wanted }

  var all = List<Kept>()
  for at, pair in pairs {
    invariant has_each_winner(all, pairs[..at], twins, choices)
    invariant has_only_winners(all, pairs[..at], twins, choices)
    invariant every kept in all { kept.path == kept.wanted }

    all += kept_from(pair, decision(pair, choices), twins)
  }

  all
}

fn kept_from(pair: Pair, decision: Choice?, twins: Twins) -> List<Kept> {
  claim result.size == winners_in(pair, decision)
  claim every side: Side {
    if pair.file(side) is not none and decision is some(choice) {
      choice.winner(pair) == side.other()
        or any kept in result { kept.side == side and kept.comes_from(pair, choice, twins) }
    }
  }

  claim every kept in result {
    kept.path == kept.wanted and decision is some(choice) and kept.comes_from(pair, choice, twins)
  }

  claim result.size <= 1 or (result.size == 2 and result[0].side != result[1].side)

  choice = decision else return []
  wanted = Sided.by(side => choice.path_for(pair, side, twins))
  match choice.winner(pair) {
    some(side) => keep(pair, side, pair.file(side.other()), wanted.at(side))
    none => keep(pair, :left, none, wanted.left) + keep(pair, :right, none, wanted.right)
  }
}

fn keep(pair: Pair, side: Side, twin: File?, wanted: Text?) -> List<Kept> {
  (some(file), some(path)) = (pair.file(side), wanted) else return []
  [Kept { side, file, twin, is_older: pair.newer_side() == side.other(), wanted: path, path }]
}

fn lone_losers(pairs: [Pair], choices: Choices) -> List<Dropped> {
  claim are_the_lone_losers(result, pairs, choices)

  pairs.filter_map(pair => dropped_from(pair, decision(pair, choices)))
}

fn dropped_from(pair: Pair, decision: Choice?) -> Dropped? {
  winner = try decision?.winner(pair)
  if pair.file(winner) is not none { return none }
  Dropped { side: winner.other(), file: try pair.file(winner.other()) }
}

fn taken_names(untouched: [Pair], left_out: Sided<LeftOut>, casing: Casing) -> Names {
  claim result.casing == casing and result.is_sound()
  claim every path: Text {
    result.is_taken(path) == is_blocked_by_any(untouched, left_out, path, casing)
  }

  var names = Names(casing, exclusions.paths_in(left_out))
  for pair in untouched {
    if pair.left is some(file) { names.add(file.path) }
    if pair.right is some(file) and not pair.is_identical() { names.add(file.path) }
  }

  names
}

// If several files want one name, a folder gets it before a file, and the newest file before the
// rest. Alternatives are made up last, so that they can't take a name that another file has.
fn give_free_names(
  edit kept: List<Kept>,
  untouched: [Pair],
  left_out: Sided<LeftOut>,
  casing: Casing,
  tags: Sided<Text>,
) {
  proved require every one in kept { one.path == one.wanted }
  claim kept.size == old kept.size
  claim every i, before in old kept { kept[i] == Kept { ..before, path: kept[i].path } }
  claim keep_their_names(kept, untouched, left_out, casing)
  claim have_free_names(kept, untouched, left_out, casing)

  order = by_priority(kept)
  var names = taken_names(untouched, left_out, casing)
  spec at_first = names
  var is_named = List.filled(kept.size, false)
  for done, i in order {
    invariant names.is_sound() and names.casing == casing and is_named.size == kept.size
    invariant are_named(kept, is_named, at_first, names)
    invariant every j in order[..done] { is_named[j] or names.is_taken(kept[j].path) }

    if not is_named[i] and names.is_free(kept[i].path) {
      names.add(kept[i].path)
      is_named[i] = true
    }
  }

  spec has_own_name = is_named
  for done, i in order {
    invariant names.is_sound() and names.casing == casing and is_named.size == kept.size
    invariant are_named(kept, is_named, at_first, names)

    // So by the end, every file has a name.
    invariant every j in order[..done] { is_named[j] }
    invariant every j, before in old kept {
      kept[j] == Kept { ..before, path: kept[j].path }
        and if has_own_name[j] { is_named[j] and kept[j].path == before.path }
    }

    if is_named[i] { continue }
    kept[i].path = names.alternative(kept[i].path, tags.at(kept[i].side))
    names.add(kept[i].path)
    is_named[i] = true
  }
}

// The files that are named so far each got a free name, and `now` has had just those added.
spec fn are_named(kept: [Kept], is_named: [Bool], at_first: Names, now: Names) -> Bool {
  require is_named.size == kept.size

  casing = at_first.casing
  (every path: Text {
    now.is_taken(path)
      == (at_first.is_taken(path)
        or any i, one in kept { is_named[i] and casing.blocks(one.path, path) })
  })
    and every i, one in kept {
      if is_named[i] {
        not at_first.is_taken(one.path) and every j in 0..i {
          if is_named[j] { casing.key(kept[j].path) != casing.key(one.path) }
        }
      }
    }
}

// Returns the position of every file.
fn by_priority(kept: [Kept]) -> List<Int> {
  claim every i in result { 0 <= i < kept.size }
  claim every i, _ in kept { result.has(i) }

  List.filled_by(kept.size, i => i).sorted_by(i => priority(kept[i]))
}

fn priority(kept: Kept) -> (Int, Int) { (-kept.wanted.count("/"), -kept.file.stamp.modified.ms()) }
