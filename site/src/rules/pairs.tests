import random
import ../instructions
import ./both_listings
import ./checklist
import ./helpers
import ./matching
import ./preview
import ./settlement

// A moment as a listing gives it: in UTC, or by a clock in any time zone, which it doesn't name.
fn written(edit rng: random.Rng, moment: Moment, has_zone: Bool) -> Text {
  if has_zone { return "{moment}".first_bytes([16, 19][rng.below(2)]) + "Z" }
  "{moment + 1h * (rng.below(27) - 12)}".first_bytes([10, 16, 19][rng.below(3)])
}

test "a version that's called newer was saved later, whichever zone is missing" (seed: u32) {
  set_time_limit(120s)
  var rng = random.new(seed)
  for _ in 0..10 {
    saved = Sided { left: rng.below(300_000), right: rng.below(300_000) }
    zoned = Side.all[rng.below(2)]
    var texts = Sided<Text> { left: "a 1 ", right: "a 2 " }
    for side in Side.all {
      texts.at(side) += written(edit rng, Moment.epoch() + 1s * saved.at(side), side == zoned)

      // One exact line keeps the other listing's dates from being rounded.
      if rng.below(2) == 0 { texts.at(side) += "\nexact 9 2026-01-01T00:00:00" }
    }

    both = Sided.by(side => listing.read(texts.at(side)))
    files = both_listings.to_compare(both)
    compared = matching.compare(files, Sided.by(side => copy both.at(side).as_listed))
    found = compared.pairs
    for side in Side.all.filter(it => saved.at(it) <= saved.at(it.other())) {
      expect found[0].newer_side() != side
      made = helpers.choose(found, [("a", :wins(side.other()))])
      settled = settlement.settle(found, compared.twins, made, :ignored, helpers.tags)
      expect preview.losses(settled).map(loss => loss.cause) == [:replaced]
      expect checklist.write(files, settled) is some([step]) and instructions.note(step) == ""

      // Nor does a merge give up the version that was really saved later.
      merged = helpers.choose(found, [("", :merge(side))])
      lost =
        preview.losses(settlement.settle(found, compared.twins, merged, :ignored, helpers.tags))
      expect lost.all(loss => loss.side == side)
    }
  }
}

test "a date with no time is only older than later days, and newer than earlier ones" {
  (time, newer, lacks_a_time) = each<(Text, Side?, Bool)>(
    ("2026-11-30 23:59:59", some(Side.left), false),
    ("2026-12-01 00:00", none, true),
    ("2026-12-01 23:59:59", none, true),
    ("2026-12-01 09:30Z", none, true),
    ("2026-12-01", none, false),
    ("2026-12-02 00:00", some(Side.right), false),
  )

  // Without this line, the other listing's dates are rounded to the day.
  exact = each("", "\nexact 9 2026-01-01T00:00:00")
  both = Sided { left: listing.read("a 1 2026-12-01{exact}"), right: listing.read("a 2 {time}") }
  as_listed = Sided.by(side => copy both.at(side).as_listed)
  pair = matching.compare(both_listings.to_compare(both), as_listed).pairs[0]
  expect pair.newer_side() == newer and pair.lacks_a_time() == lacks_a_time
}
