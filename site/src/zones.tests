import ./choice { ZoneCount }
import ./helpers/made_up {
  InventedChoice, all_of, core_at, core_of, core_with, counts_of, samples_of, sum_of, sum_of_groups,
}
import ./invent { Seed, invent_core }
import ./setup { first_choice }
import ./species { Species }

fn zoned(letters: Str, choice: Choice) -> Text {
  zones = find_zones(core_of(letters), choice).zones
  zones.map(zone => letters[zone.first..zone.last + 1]).join("|")
}

fn split(letters: Str, zone_count: ZoneCount? = none) -> Text {
  zoned(letters, all_of(letters, zone_count: zone_count))
}

test "a wood that comes back is a new zone" { expect split("oooopppoooo") == "oooo|ppp|oooo" }

test "a sedge swamp is a zone only while sedges are in the sum" {
  letters = "ooossssooopppp"
  expect split(letters) == "ooo|ssss|ooo|pppp"
  dry_land = Choice { ..all_of(letters), sum: sum_of_groups([:trees, :shrubs, :herbs]) }
  expect zoned(letters, dry_land) == "ooossssooo|pppp"
}

test "only the selected samples are zoned" {
  expect zoned("gggooopppggg", Choice { ..first_choice, selection: Span { first: 4, last: 8 } })
    == "oo|ppp"
}

test "an odd sparse sample makes no boundary, and joins the nearer zone" {
  expect split("ooo.ooo") == "ooo.ooo"
  expect split("..ooo....ppp.") == "..ooo..|..ppp."
  expect split("ooo.ppp") == "ooo.|ppp"
}

test "nearer is by centimeters, and not by samples" {
  (depths, cut) = each(
    ([0, 10, 20, 30, 1000], 4),
    ([0, 970, 980, 990, 1000], 1),
    ([0, 10, 500, 501, 1000], 3),
    ([0, 10, 501, 502, 1001], 2),
  )
  expect find_zones(core_at(depths, samples_of("o...p")), all_of("o...p", zone_count: 2)).zones
    == [Span { first: 0, last: cut - 1 }, Span { first: cut, last: 4 }]
}

test "there are never more zones than well-counted samples, but always one" {
  expect split("o..p.", zone_count: 5) == "o.|.p."
  expect split("....", zone_count: 3) == "...."
  expect zoned("op", all_of("o")) == "o"
}

test "a run of samples with the same percentages is never parted, even across sparse ones" {
  expect split("ooo", zone_count: 3) == "ooo"
  expect split("oo..opp.oo", zone_count: 12) == "oo..o|pp.|oo"
  expect zoned("osp", Choice { ..all_of("osp", zone_count: 3), sum: sum_of([:hazel, :oak, :pine]) })
    == "os|p"
}

test "percentages are compared unrounded, whatever the counts that they come from" {
  samples = [(300, 100), (150, 50), (3001, 1000)].map(((oak, pine)) => counts_of([
    (:oak, u32(oak)),
    (:pine, u32(pine)),
  ]))
  expect find_zones(core_with(samples), all_of("...", zone_count: 3)).boundaries
    == [Boundary { above: 1, cut: 2, below: 2 }]
}

test "there are as many zones as were asked for" (seed: Seed, zone_count: ZoneCount) {
  zoning = find_zones(invent_core(seed), Choice { ..first_choice, zone_count })
  expect zoning.zones.size == zone_count
}

test "samples outside the selection don't sway the zones" (seed: Seed) {
  choice = Choice { ..first_choice, selection: Span { first: 20, last: 60 } }
  samples = invent_core(seed).counts()
  others = invent_core(seed % 9999 + 1).counts()
  spliced = others[..20] + samples[20..61] + others[61..]
  expect find_zones(core_with(spliced), choice).zones == find_zones(invent_core(seed), choice).zones
}

test "any choice on any core can be zoned" (seed: Seed, choice: InventedChoice) {
  samples = invent_core(seed).counts()
  zoning = find_zones(invent_core(seed), choice)
  expect zoning.zones.flat_map(zone => zone.samples()) == choice.selection.samples()
  if choice.zone_count is some(count) {
    // The counts are small enough for two percentages that differ to be different as floats.
    percentages = zoning.counted.map(
      at => Species.all.map(plant => samples[at].share(plant.plant(), choice.sum)?.fraction())
    )
    var runs = 1
    for at in 1..percentages.size { runs += Int(percentages[at] != percentages[at - 1]) }
    expect zoning.zones.size == min(runs, count)
  }
}
