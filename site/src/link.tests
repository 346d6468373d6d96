import ./helpers/links { choice_of, dry_land, link_to, trees, unusual_choice }
import ./helpers/made_up { InventedChoice, sum_of_groups }
import ./pins { max_pins }

test "a setup reads back as it was written" (
  seed: Seed,
  axis: Axis,
  combines_rare: Bool,
  choice: InventedChoice,
  others: List<InventedChoice>,
) {
  var setup = Setup { source: :invented(seed), axis, combines_rare, choice }
  for other in others { _ = setup.pinned.add(other) }
  expect read_setup(write_setup(setup)) == setup
}

// People have saved and shared codes like these, so each has to keep its meaning.
test "an old code has the same meaning, and is still written the same way" {
  (code, link) = each(
    (
      "77_depth_000100000010000-47-52-10-5",
      link_to(
        choice_of(plants: [:oak, :cereals], first: 47, last: 52, min_grains: 10, zones: 5),
        core: 77,
      ),
    ),
    (
      "15_age-rare_111111111110000-0-95-400-12",
      link_to(
        choice_of(plants: dry_land, min_grains: 400, zones: 12),
        axis: :age,
        combines_rare: true,
      ),
    ),
    (
      "15_age_111111111111111-0-95-100-0_111110000000000-8-70-250-5_111111111111111-60-95-100-0",
      link_to(choice_of(), axis: :age, pins: [unusual_choice, choice_of(first: 60, last: 95)]),
    ),
  )
  expect link == "/?setup={code}" and read_setup(code).map(write_setup) == code
}

test "a code mentions rare plants only if they're combined" {
  expect write_setup(Setup {}) == "15_depth_111111111111111-0-95-100-0"
  expect write_setup(Setup { combines_rare: true }) == "15_depth-rare_111111111111111-0-95-100-0"
}

test "a code that's damaged or out of range is refused" {
  good = "15_depth_111111111110000-3-95-100-0"
  expect read_setup(good)?.choice.sum == sum_of_groups([:trees, :shrubs, :herbs])

  (part, damaged) = each(
    ("15_", "0_"),
    ("depth", "time"),
    ("depth", "-rare"),
    ("depth", "depth-"),
    ("depth", "depth-rare-rare"),
    ("0000-", "000-"),
    ("0000-", "0002-"),
    ("-95-", "-96-"),
    ("-95-", "-2-"),
    ("-100-", "-0-"),
    ("100-0", "100-13"),
    ("100-0", "100"),
    ("100-0", "100-0_"),
  )
  expect read_setup(good.replace(part, damaged)) is none
}

test "a code with too many pins is refused" {
  var code = write_setup(Setup {})
  for count in 1..=max_pins + 1 {
    code.add("_111111111111111-0-95-100-{count}")
    expect (read_setup(code) is none) == (count > max_pins)
  }
}
