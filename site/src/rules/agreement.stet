// She decides by the preview, and then follows the checklist. The two are worked out separately, so
// this proves that they agree, whatever the listings and the choices are.
import ./both_listings
import ./checklist
import ./choices { Choices }
import ./exclusions { Exclusions, LeftOut }
import ./listing { AsListed, Files, Listing }
import ./matching { Guess }
import ./moved_folders { Twins }
import ./names { Casing }
import ./pairs { File, Pair }
import ./preview { Entry, Loss }
import ./rehearsal { Disks }
import ./settlement { Dropped, Settlement }
import ./sides { Place, Side, Sided }

pub proof fn preview_agrees_with_checklist(
  files: Sided<Files>,
  as_listed: Sided<AsListed>,
  rejected: List<Guess>,
  chosen: Choices,
  casing: Casing,
  tags: Sided<Text>,
  left_out: Sided<LeftOut>,
) {
  claim if matching.compare(files, as_listed, rejected) returns comparison
      and settlement.settle(
        comparison.pairs, comparison.twins, chosen, casing, tags, left_out,
      ) returns settled
      and checklist.write(files, settled) returns some(_)
      and preview.final_tree(settled) returns tree {
    // That the steps leave exactly this is the first claim of `write`.
    disks = checklist.goal(files, settled).finish
    shows(tree, disks, files) and are_lost(preview.losses(settled), disks, files)
  }

  if matching.compare(files, as_listed, rejected) returns comparison
      and settlement.settle(
        comparison.pairs, comparison.twins, chosen, casing, tags, left_out,
      ) returns settled
      and checklist.write(files, settled) returns some(_) {
    prove accounts_for(files, settled) by {
      prove every side: Side {
        every file: File { has_one_fate(files, settled, side, file) }
      } by {
        fate_is_its_pairs(files, comparison.pairs, comparison.twins, chosen, settled, side, file)
      }
    }

    kept_names_are_new(settled)
    tree_is_outcome(files, settled, checklist.goal(files, settled).finish)
    losses_are_the_rest(files, settled, checklist.goal(files, settled).finish)
  }
}

// The two rules of a merge, as they show on the disks once the steps are done.
pub proof fn merge_keeps_each_file_once(
  files: Sided<Files>,
  as_listed: Sided<AsListed>,
  rejected: List<Guess>,
  chosen: Choices,
  casing: Casing,
  tags: Sided<Text>,
  left_out: Sided<LeftOut>,
) {
  claim if matching.compare(files, as_listed, rejected) returns comparison
      and settlement.settle(
        comparison.pairs, comparison.twins, chosen, casing, tags, left_out,
      ) returns settled
      and checklist.write(files, settled) returns some(_) {
    disks = checklist.goal(files, settled).finish
    every pair in comparison.pairs {
      if chosen.ruling(pair).choice() is some(:merge(_)) {
        loses_only_an_older_version(pair, disks)
          and if settlement.decision(pair, chosen) is not none { is_once_in_each(pair, disks) }
      }
    }
  }

  if matching.compare(files, as_listed, rejected) returns comparison
      and settlement.settle(
        comparison.pairs, comparison.twins, chosen, casing, tags, left_out,
      ) returns settled
      and checklist.write(files, settled) returns some(_) {
    disks = checklist.goal(files, settled).finish
    prove every pair in comparison.pairs {
      if chosen.ruling(pair).choice() is some(:merge(_)) {
        loses_only_an_older_version(pair, disks)
          and if settlement.decision(pair, chosen) is not none { is_once_in_each(pair, disks) }
      }
    } by {
      if chosen.ruling(pair).choice() is some(:merge(_)) {
        merge_spares(comparison.pairs, comparison.twins, chosen, settled, disks, pair)
        if settlement.decision(pair, chosen) is not none {
          merged_once(files, comparison.pairs, comparison.twins, chosen, settled, disks, pair)
        }
      }
    }
  }
}

// Every row and every difference is a pair. No left-out file is in one, and each of the others is.
pub proof fn only_the_rest_are_compared(
  both: Sided<Listing>,
  list: Exclusions,
  as_listed: Sided<AsListed>,
  rejected: List<Guess>,
) {
  claim if both_listings.left_out_of(both, list) returns left_out
      and both_listings.to_compare(both, left_out) returns files
      and matching.compare(files, as_listed, rejected) returns comparison {
    every side: Side {
      every path: Text {
        (any pair in comparison.pairs { pair.file(side)?.path == path })
          == (both.left.is_ready()
            and both.right.is_ready()
            and both.at(side).files.has(path)
            and not list.covers(path))
      }
    }
  }
}

spec fn loses_only_an_older_version(pair: Pair, disks: Disks) -> Bool {
  opaque

  every side: Side {
    if pair.place(side) is some(place) and not is_on(disks, place) {
      pair.newer_side() == side.other()
        and pair.place(side.other()) is some(newer)
        and is_on(disks, newer)
    }
  }
}

// There's one path at which both folders have a version of the file, and neither has one elsewhere.
spec fn is_once_in_each(pair: Pair, disks: Disks) -> Bool {
  opaque

  any place, _ in disks { is_only_at(pair, disks, place.path) }
}

spec fn is_only_at(pair: Pair, disks: Disks, path: Text) -> Bool {
  every place: Place { has_version(disks, place, pair) == (place.path == path) }
}

spec fn has_version(disks: Disks, place: Place, pair: Pair) -> Bool {
  disks.get(place) is some(origin) and pair.file(origin.side)?.path == origin.path
}

// The tree has just the paths that are on the disks. Both have the version that it names, and what
// it calls undecided is where it was listed.
spec fn shows(tree: Map<Text, Entry>, disks: Disks, files: Sided<Files>) -> Bool {
  opaque

  (every place, _ in disks { tree.has(place.path) }) and every path, entry in tree {
    (disks.has(Place { side: :left, path }) or disks.has(Place { side: :right, path }))
      and every side: Side {
        origin = disks.get(Place { side, path })
        match entry.source() {
          some(file) => origin is some(place) and files.at(place.side).get(place.path) == file.stamp
          none => origin is none or origin == Place { side, path }
        }
      }
  }
}

// The losses are just the listed files that are nowhere on the disks.
spec fn are_lost(losses: [Loss], disks: Disks, files: Sided<Files>) -> Bool {
  opaque

  every side: Side {
    every file: File {
      preview.is_among(losses, side, file)
        == (is_listed(files, side, file) and not is_on(disks, Place { side, path: file.path }))
    }
  }
}

spec fn is_listed(files: Sided<Files>, side: Side, file: File) -> Bool {
  files.at(side).get(file.path) == file.stamp
}

spec fn is_on(disks: Disks, listed_at: Place) -> Bool {
  any _, origin in disks { origin == listed_at }
}

// The rest of this file is the proof.

spec fn stays(settled: Settlement, side: Side, file: File) -> Bool {
  (any pair in settled.untouched { pair.file(side) == file }) or any kept in settled.kept {
    if kept.side == side {
      kept.file == file
    } else {
      kept.twin == file and file.stamp == kept.file.stamp
    }
  }
}

spec fn goes(settled: Settlement, side: Side, file: File) -> Bool {
  (any it in settled.dropped { it.side == side and it.file == file }) or any kept in settled.kept {
    kept.side != side and kept.twin == file and file.stamp != kept.file.stamp
  }
}

spec fn has_one_fate(files: Sided<Files>, settled: Settlement, side: Side, file: File) -> Bool {
  is_listed(files, side, file) == (stays(settled, side, file) or goes(settled, side, file))
    and not (stays(settled, side, file) and goes(settled, side, file))
}

spec fn accounts_for(files: Sided<Files>, settled: Settlement) -> Bool {
  every side: Side {
    every file: File { has_one_fate(files, settled, side, file) }
  }
}

spec fn spares_untouched_names(settled: Settlement) -> Bool {
  every kept in settled.kept {
    every pair in settled.untouched {
      pair.left?.path != kept.path and pair.right?.path != kept.path
    }
  }
}

proof fn fate_is_its_pairs(
  files: Sided<Files>,
  all: List<Pair>,
  twins: Twins,
  chosen: Choices,
  settled: Settlement,
  side: Side,
  file: File,
) {
  require pairs.is_pairing(all, files), settled.follows(all, twins, chosen)
  claim has_one_fate(files, settled, side, file)

  if all.first_where(pair => pair.file(side) == file) is some(own) {
    prove every pair in all {
      if pair.file(side) == file { pair == own }
    }

    prove is_listed(files, side, file)
    choice = settlement.decision(own, chosen)
    has_lost = choice?.winner(own) == side.other()
    is_lost = has_lost and own.file(side.other())?.stamp != file.stamp
    prove if stays(settled, side, file) { not is_lost }
    prove if goes(settled, side, file) { is_lost }
    if choice is none {
      prove settled.untouched.has(own)
    } else if not has_lost {
      prove any kept in settled.kept { kept.side == side and kept.file == file }
    } else if own.file(side.other()) is none {
      prove settled.dropped.has(Dropped { side, file })
    } else {
      prove any kept in settled.kept { kept.side == side.other() and kept.twin == file }
    }
  } else {
    prove not is_listed(files, side, file)
    prove not stays(settled, side, file) and not goes(settled, side, file)
  }
}

proof fn kept_names_are_new(settled: Settlement) {
  require settlement.have_free_names(
    settled.kept, settled.untouched, settled.left_out, settled.casing,
  )
  claim spares_untouched_names(settled)
}

proof fn tree_is_outcome(files: Sided<Files>, settled: Settlement, disks: Disks) {
  require accounts_for(files, settled), spares_untouched_names(settled)
  require checklist.is_outcome(disks, settled)
  claim if preview.final_tree(settled) returns tree { shows(tree, disks, files) }

  prove every kept in settled.kept {
    has_one_fate(files, settled, kept.side, kept.file) and is_listed(files, kept.side, kept.file)
  }

  prove every kept in settled.kept {
    if kept.twin is some(twin) {
      has_one_fate(files, settled, kept.side.other(), twin)
        and is_listed(files, kept.side.other(), twin)
    }
  }
}

proof fn losses_are_the_rest(files: Sided<Files>, settled: Settlement, disks: Disks) {
  require accounts_for(files, settled), checklist.is_outcome(disks, settled)
  claim are_lost(preview.losses(settled), disks, files)
}

proof fn merge_spares(
  all: List<Pair>,
  twins: Twins,
  chosen: Choices,
  settled: Settlement,
  disks: Disks,
  pair: Pair,
) {
  require settled.follows(all, twins, chosen), checklist.is_outcome(disks, settled)
  require all.has(pair), chosen.ruling(pair).choice() is some(:merge(_))
  claim loses_only_an_older_version(pair, disks)

  choice = settlement.decision(pair, chosen) else {
    prove settled.untouched.has(pair)
    prove every side: Side {
      if pair.place(side) is some(place) { disks.get(place) == place and is_on(disks, place) }
    }

    return
  }

  winner = choice.winner(pair) else return
  prove any kept in settled.kept {
    kept.side == winner
      and pair.file(winner) == kept.file
      and kept.twin == pair.file(winner.other())
  }

  prove pair.place(winner) is some(place) and is_on(disks, place)
  prove if pair.is_alike() and pair.place(winner.other()) is some(place) { is_on(disks, place) }
}

proof fn merged_once(
  files: Sided<Files>,
  all: List<Pair>,
  twins: Twins,
  chosen: Choices,
  settled: Settlement,
  disks: Disks,
  pair: Pair,
) {
  require pairs.is_pairing(all, files), settled.follows(all, twins, chosen)
  require checklist.is_outcome(disks, settled)
  require all.has(pair), settlement.decision(pair, chosen) is some(:merge(_))
  claim is_once_in_each(pair, disks)

  prove settlement.share_no_file(all)

  winner = settlement.decision(pair, chosen)?.winner(pair) else return
  prove any kept in settled.kept { kept.side == winner and pair.file(winner) == kept.file }
  own = settled.kept.first_where(kept => kept.side == winner and pair.file(winner) == kept.file)
    else return
  prove every other in all {
    every side: Side {
      if pair.file(side) is some(file) and other.file(side)?.path == file.path { other == pair }
    }
  }

  prove every kept in settled.kept {
    if pair.file(kept.side)?.path == kept.file.path { kept == own }
  }

  prove every kept in settled.kept {
    if kept.twin is some(twin) and pair.file(kept.side.other())?.path == twin.path { kept == own }
  }

  prove every side: Side { has_version(disks, Place { side, path: own.path }, pair) }
  prove every place, _ in disks {
    if has_version(disks, place, pair) { place.path == own.path }
  }

  prove is_only_at(pair, disks, own.path)
}
