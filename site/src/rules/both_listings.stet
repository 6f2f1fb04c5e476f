// Gets the two listings ready to be compared. It takes the left-out files away from both, and
// rounds the dates of each to suit the other.
import unicode
import ./exclusions { Exclusions, LeftOut }
import ./listing { Files, Listing }
import ./sides { Side, Sided }
import ./stamps { Precision }

pub fn left_out_of(both: Sided<Listing>, list: Exclusions) -> Sided<LeftOut> {
  claim every side: Side {
    every path: Text {
      result.at(side).has(path) == (both.at(side).files.has(path) and list.covers(path))
    }
  }

  // A name is left out on both sides or on neither, however its accents are stored.
  claim every left, _ in both.left.files {
    every right, _ in both.right.files {
      if unicode.nfc(left) == unicode.nfc(right) {
        result.left.has(left) == result.right.has(right)
      }
    }
  }

  claim if list.patterns.is_empty() { result.left.is_empty() and result.right.is_empty() }

  Sided.by(side => list.among(both.at(side).files.keys()))
}

// The files to compare. While a line can't be read there are none, so there are no steps either.
pub fn to_compare(
  both: Sided<Listing>,
  left_out: Sided<LeftOut> = exclusions.nothing,
) -> Sided<Files> {
  claim if both.left.problems.size + both.right.problems.size > 0 {
    result.left.is_empty() and result.right.is_empty()
  }

  claim if both.left.is_ready() and both.right.is_ready() {
    is_the_rest(result.left, both.left.files, left_out.left)
      and is_the_rest(result.right, both.right.files, left_out.right)
  }

  if not (both.left.is_ready() and both.right.is_ready()) { return Sided.by(_ => Files()) }
  rest = Sided.by(side => without(both.at(side), left_out.at(side)))
  Sided.by(side => comparable_with(rest.at(side), rest.at(side.other())))
}

spec fn is_the_rest(rest: Files, all: Files, left_out: LeftOut) -> Bool {
  every path: Text {
    rest.get(path)?.size == if left_out.has(path) { none } else { all.get(path)?.size }
  }
}

// It's as though those files weren't listed, except that the root stays.
fn without(whole: Listing, left_out: LeftOut) -> Listing {
  claim if left_out.is_empty() { result == whole }

  Listing {
    ..whole,
    files: whole.files.filter((path, _) => not left_out.has(path)),
    as_listed: whole.as_listed.filter((path, _) => not left_out.has(path)),
  }
}

// That of its most exact date.
fn precision_of(one: Listing) -> Precision {
  one.as_listed.map((_, line) => line.date.precision).min_by(it => it.ms) else :second
}

spec fn has_same_sizes(one: Files, other: Files) -> Bool {
  every path: Text { one.get(path)?.size == other.get(path)?.size }
}

// One listing's files, with dates that are no more exact than the other's, so that they can be
// equal.
fn comparable_with(one: Listing, other: Listing) -> Files {
  claim has_same_sizes(result, one.files)

  precision = precision_of(other)
  var files = one.files
  for _, edit stamp in files { stamp = stamp.rounded_down(precision) }
  files
}
