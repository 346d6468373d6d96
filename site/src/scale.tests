import ./ages { AgeModel, Dating }
import ./helpers/made_up { core_at, core_of, samples_of }

const pond = core_of("oooooo")

test "by depth the samples are equally tall, and by age the slow mud is taller" {
  span = Span { first: 1, last: 4 }
  by_depth = Scale(pond, :depth, span)
  expect span.samples().map(sample => by_depth.top(sample)) == [0.0, 25.0, 50.0, 75.0]
  expect by_depth.middle(1) == 12.5 and by_depth.bottom(4) == 100.0

  // The edges are 40, 120, 280, 520 and 760 years old.
  by_age = Scale(pond, :age, span)
  expect span.samples().map(sample => by_age.top(sample)) == [0.0, 11.11, 33.33, 66.67]
  expect by_age.middle(2) == 16.67
  expect [-9.0, 11.0, 12.0, 50.0, 140.0].map(place => by_age.sample_at(place)) == [1, 1, 2, 3, 4]
}

test "ticks are round, and stay on the scale" {
  expect Scale(pond, :depth, Span { first: 0, last: 5 }).ticks(6).map(tick => tick.label)
    == ["0", "10", "20", "30", "40"]
  expect Scale(pond, :age, Span { first: 1, last: 4 }).ticks(5).map(tick => tick.label)
    == ["200", "400", "600"]
}

test "a band reaches halfway to each neighbor, and at the core's ends as far outward as inward" {
  // The edges are at 0, 20, 45, 70 and 90 cm.
  uneven = core_at([100, 300, 600, 800], samples_of("oooo"))
  scale = Scale(uneven, :depth, uneven.whole())
  expect [0, 1, 2, 3].map(sample => scale.top(sample)) == [0.0, 22.22, 50.0, 77.78]
  expect scale.middle(1) == 33.33 and scale.has(90.0) and not scale.has(90.1)
  expect Scale(uneven, :depth, Span { first: 1, last: 1 }).middle(1) == 40.0
}

fn dated_core(depths: [Int], top: Int, age_at_a_meter: Int) -> Core {
  ages = AgeModel.of([Dating { depth: 0, age: top }, Dating { depth: 1000, age: age_at_a_meter }])
    else panic("they're in order")
  Core.of("", pond.flora, ages, core_at(depths, samples_of("ooo")).samples)
    else panic("they're in order")
}

fn labels(core: Core, axis: Axis) -> List<Text> {
  Scale(core, axis, core.whole()).ticks(5).map(tick => tick.label)
}

test "samples from the same year still have bands of their own" {
  fresh = dated_core([10, 20, 30], 5, 6)
  scale = Scale(fresh, :age, fresh.whole())
  expect [0, 1, 2].map(sample => scale.top(sample)) == [0.0, 33.33, 66.67]
}

test "ticks suit a core that's very short, very old or younger than the present" {
  expect labels(dated_core([10, 11, 12], 0, 100), :depth) == ["1", "1.1", "1.2"]
  expect labels(dated_core([0, 500, 1000], 0, 900_000), :age) == ["0", "500,000", "1,000,000"]
  expect labels(dated_core([0, 500, 1000], -60, -20), :age) == ["-60", "-40", "-20"]
}
