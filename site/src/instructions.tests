// The proofs are about what the steps do. These tests are about what they say.
import ./by_hand { Gone, titles }
import ./rules/preview { Cause }
import ./rules/samples
import ./rules/sides { Side }

test "following the words leaves the final tree" (seed: u32) {
  set_time_limit(120s)
  for sample in samples.generate(seed, 5) {
    var disks = copy sample.disks
    _ = by_hand.follow(edit disks, as_text(sample.steps, titles))
    for side in Side.all { expect disks.at(side).files() == sample.promised(side) }
  }
}

fn cause_of(gone: Gone) -> Cause {
  winner = gone.replaced_by else return :deleted
  if winner.modified < gone.stamp.modified { :replaced_by_older } else { :replaced }
}

test "the words delete or replace just what she was told that she gives up" (seed: u32) {
  set_time_limit(120s)
  for sample in samples.generate(seed, 5) {
    var disks = copy sample.disks
    gone = by_hand.follow(edit disks, as_text(sample.steps, titles))
      .map(it => (it.side, it.stamp, cause_of(it)))
    told = preview.losses(sample.settled).map(it => (it.side, it.file.stamp, it.cause))
    for one in gone + told {
      expect gone.count(it => it == one) == told.count(it => it == one)
    }
  }
}
