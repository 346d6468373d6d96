import ./helpers/made_up { all_of, core_of, sum_of_groups }
import ./zones { find_zones }

// There's a boundary wherever oak gives way to pine, or pine to oak.
fn zoned(letters: Str) -> Zoning {
  counted = letters.replace(".", "")
  runs = counted.split_text("op").size + counted.split_text("po").size - 1
  find_zones(core_of(letters), all_of(letters, zone_count: runs))
}

fn verdicts_of(mine: Str, theirs: Str) -> List<Verdict> {
  compare_zonings(zoned(mine), zoned(theirs))
}

fn verdict_of(letters: Str) -> Verdict { verdicts_of("oooooppppp", letters)[0] }

test "a boundary may move by one sample, but not by two" {
  expect verdict_of("oooooppppp") == :survives
  expect verdict_of("oooopppppp") == :survives and verdict_of("oooooopppp") == :survives
  expect verdict_of("oooppppppp") == :vanishes and verdict_of("oooooooppp") == :vanishes
}

test "a boundary isn't judged across a long run of sparse samples, or past the selection" {
  expect verdict_of("ooo....ppp") == :survives
  expect verdict_of("oo...ppppp") == :cannot_be_judged
    and verdict_of("ooooo...pp") == :cannot_be_judged
  expect verdict_of("ooopp") == :cannot_be_judged
}

// What becomes of a boundary, as the change from oak to pine moves down past it.
fn verdicts_as_oaks_spread(mine: Str) -> List<Verdict> {
  [1, 2, 4, 5, 7, 9, 10, 12, 13].map(
    oaks => verdicts_of(mine, "o".repeat(oaks) + "p".repeat(14 - oaks))[0]
  )
}

test "a boundary across sparse samples survives only where a line is within two samples of its own" {
  // Its line is above sample 7.
  expect verdicts_as_oaks_spread("ooooo....ppppp") == [
    :vanishes, :vanishes, :cannot_be_judged, :survives, :survives, :survives, :cannot_be_judged,
    :vanishes, :vanishes,
  ]
}

test "an unplaced boundary gets no vote either way" {
  wide = each("oooo.....ppppp", "ooo........ppp")
  expect verdicts_as_oaks_spread(wide).all(verdict => verdict == :cannot_be_judged)
}

test "another choice's unplaced boundary vouches for nothing" {
  expect verdict_of("ooo....ppp") == :survives and verdict_of("ooo.....pp") == :cannot_be_judged
}

test "one line vouches for the nearer side of a thin zone, and the other side vanishes" {
  expect verdicts_of("oooopoooo", "ooooppppp") == [:survives, :vanishes]
  expect verdicts_of("oooopoooo", "ooooopppp") == [:vanishes, :survives]
  expect verdicts_of("oooopoooo", "oooopoooo") == [:survives, :survives]
}

test "the nearest pair is taken first, even if that leaves fewer pairs" {
  expect verdicts_of("oooopoooo", "ooooopooo") == [:vanishes, :survives]
}

test "in a tie, my upper boundary is paired first, and with their upper one" {
  expect verdicts_of("ooooppooo", "ooooopppp") == [:survives, :vanishes]
  expect verdicts_of("ooooppooo", "oooppoooo") == [:survives, :survives]
}

test "an unpaired line that touches a boundary keeps it from being judged, but a paired one doesn't" {
  expect verdicts_of("ooo....poooo", "oooooooopppp") == [:vanishes, :survives]
  expect verdicts_of("ooo....pppoo", "oooooooopppp") == [:cannot_be_judged, :vanishes]
}
