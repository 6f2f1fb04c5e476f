import random
import ./listing { read }

test "dates are compared as exactly as the rougher listing gives them" {
  exact = read("a 1 2026-01-01 09:05:59")
  rough = read("a 1 2026-01-01 09:05")
  other = read("a 1 2026-01-01 09:05:58")
  expect comparable_with(exact, rough) == comparable_with(rough, exact)
  expect comparable_with(exact, other) != comparable_with(other, exact)
}

test "nothing is compared while either listing has a bad line" {
  (exact, rough) = (read("a 1 2026-01-01 09:05"), read("a 1 2026-01-01"))
  var both = Sided { left: exact, right: rough }
  expect to_compare(both) == Sided { left: rough.files, right: rough.files }
  both.at(each(Side.left, Side.right)) = read("a 1 2026-01-01\nb")
  expect to_compare(both) == Sided.by(_ => Files())
}

fn compared_without(list: Str, texts: Sided<Text>) -> Sided<Files> {
  both = Sided.by(side => read(texts.at(side)))
  to_compare(both, left_out_of(both, exclusions.read(list)))
}

test "the rest are compared as though the left-out files weren't listed" (seed: u32) {
  var rng = random.new(seed)
  times = ["", " 09:05", " 09:05:07"]
  rest = Sided.by(_ => ["a", "b/c"].map(it => "{it} 1 2026-01-01{times[rng.below(3)]}").join("\n"))
  all = Sided.by(side => "b/.git/x 2 2026-01-01{times[rng.below(3)]}\n{rest.at(side)}")
  expect compared_without(".git", all) == to_compare(Sided.by(side => read(rest.at(side))))
}

test "one side is still compared if all of the other's files are left out" {
  files = compared_without("x", Sided { left: "x 1 2026-01-01", right: "a 1 2026-01-01 09:05" })
  expect files == Sided { left: Files(), right: read("a 1 2026-01-01 09:05").files }
}

test "a bad line stops the comparison, even if its name is left out" {
  texts = Sided<Text> { left: "a 1 2026-01-01\nx", right: "a 1 2026-01-01" }
  expect compared_without("x", texts) == Sided.by(_ => Files())
}
