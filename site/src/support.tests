import ./helpers/made_up { core_of }
import ./setup { first_choice }
import ./trials { run_trials }
import ./zones { find_zones }

test "a swamp's boundaries are fragile, and a change of forest is firm" {
  letters = "o".repeat(20) + "s".repeat(20) + "o".repeat(10) + "p".repeat(46)
  core = core_of(letters)
  trials = run_trials(core, first_choice, [])
  zoning = find_zones(core, first_choice)
  expect zoning.boundaries.map(boundary => boundary.cut) == [20, 40, 50]

  // Shrubs and herbs have too few grains to judge any, and the lower two thirds start at sample 32.
  // There are no water plants or herbs, so two of the sums are repeats.
  supports = supports_for(zoning, trials)
  expect supports.map(support => (support.found, support.judged)) == [(1, 3), (2, 4), (4, 4)]
  expect supports.map(support => support.standing()) == [:fragile, :fragile, :firm]
}

test "a standing changes at three quarters and at a half" {
  standings =
    [(6, 8), (5, 8), (4, 8), (0, 0)].map(((found, judged)) => Support { found, judged }.standing())
  expect standings == [:firm, :shaky, :fragile, :untried]
}
