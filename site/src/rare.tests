import ./core { Span }
import ./core_reader { read_core }
import ./helpers/csv_files { tarn }
import ./helpers/made_up { opened_study }

fn rare_names(core: Core, choice: Choice) -> List<Text> {
  list_plants(core, choice, true).rare.map(plant => core.flora.taxa[plant].label)
}

test "a plant is rare if it's under 2% in every selected sample that isn't hatched" {
  core = read_core("", tarn)
  whole = Choice.of_whole(core)

  // Ivy has just 2% at 40 cm, and Yew's 5% at 20 cm is hatched.
  expect rare_names(core, whole) == ["Yew", "Nettle"]
  expect list_plants(core, whole, true).alone == [0, 2, 3, 4, 6]
  expect rare_names(core, Choice { ..whole, selection: Span { first: 0, last: 3 } })
    == ["Yew", "Ivy", "Nettle"]
}

test "nothing is combined if the box is unticked, one plant is rare, or all samples are hatched" {
  core = read_core("", tarn)
  whole = Choice.of_whole(core)
  (choice, is_ticked) = each(
    (whole, false),
    (Choice { ..whole, min_grains: 20 }, true),
    (Choice { ..whole, selection: Span { first: 2, last: 2 } }, true),
  )
  expect list_plants(core, choice, is_ticked) == Listing { alone: core.flora.plants(), rare: [] }
}

test "a plant that's left out isn't rare, and the others are judged without its grains" {
  core = read_core("", tarn)
  var choice = Choice { ..Choice.of_whole(core), selection: Span { first: 0, last: 3 } }
  choice.sum.toggle(1)
  expect rare_names(core, choice) == ["Ivy", "Nettle"]

  // Without Grasses, Ivy and Nettle each have 3 of 104 grains at 10 cm.
  choice.sum.toggle(1)
  choice.sum.toggle(4)
  expect rare_names(core, choice) == []
}

test "a percentage that only rounds to 2.0 is under 2" {
  core = read_core("", "Depth,Age,Oak,Elm,Ash\nGroup,,Trees,Trees,Trees\n0,0,9602,199,199\n1,1,1,,")
  expect rare_names(core, Choice.of_whole(core)) == ["Elm", "Ash"]
}

// This works from README.md's words, a plant at a time.
fn plain_rare(core: Core, choice: Choice) -> List<Plant> {
  trusted = choice.selection.samples()
    .map(at => choice.sum.plants.map(plant => core.samples[at].counts.of(plant)))
    .filter(grains => grains.sum() >= choice.min_grains)
  var rare = List<Plant>()
  for at, plant in choice.sum.plants {
    if trusted.all(grains => F64(grains[at]) / F64(grains.sum()) < 0.02) { rare.push(plant) }
  }

  if trusted.is_empty() or rare.size < 2 { [] } else { rare }
}

test "the rare plants are those that a slow version finds, and the rest are shown alone" {
  var combined = 0
  for number in 0..60 {
    (core, choice) = opened_study(number)
    Listing { alone, rare } = list_plants(core, choice, true)
    expect rare == plain_rare(core, choice) and (alone + rare).sorted() == core.flora.plants()
    combined += Int(not rare.is_empty())
  }

  expect 10 <= combined <= 50
}
