import ./core_reader { read_core }
import ./helpers/csv_files { mere }
import ./helpers/made_up { all_of, core_of, opened_study, samples_of, sum_of }
import ./profiles { MinGrains }
import ./species { Species }

fn leaders(letters: Str, plants: [Species]) -> List<Text> {
  zone = Span { first: 1, last: letters.size - 1 }
  leading_plants(samples_of(letters), zone, sum_of(plants))
    .map(((plant, share)) => "{Species.all[plant].label} {share.percent()}")
}

test "a zone's leading plants come from its pooled grains" {
  expect leaders("pgos", Species.all) == ["Sedges 57.1", "Oak 22.9", "Grasses 12.9"]
  expect leaders("pgos", [:oak, :hazel, :pine]) == ["Oak 76.2", "Hazel 23.8"]
  expect leaders("pgos", []) == []
}

test "the file has the selected samples and the chosen plants" {
  choice = Choice {
    sum: sum_of([:oak, :pine]),
    selection: Span { first: 1, last: 3 },
    zone_count: 2,
  }

  expect samples_csv(core_of("gs.pg"), choice).lines() == [
    "Depth (cm),Age (years ago),Zone,Pollen sum,Too few grains,Pine grains,Pine %,Oak grains,Oak %",
    "8,80,A,150,no,0,0.0,150,100.0",
    "16,160,A,0,yes,0,,0,",
    "24,400,B,150,no,150,100.0,0,0.0",
  ]
}

fn marks(min_grains: MinGrains) -> List<Text> {
  choice = Choice { ..all_of("og."), sum: sum_of([:oak, :heather]), min_grains }
  csv.rows(samples_csv(core_of("og."), choice), ',')[1..].map(row => "{row[3]} {row[4]}")
}

test "the file marks the samples under the analyst's minimum, and not one that just meets it" {
  expect marks(20) == ["150 no", "20 no", "9 yes"]
  expect marks(21) == ["150 no", "20 yes", "9 yes"]
  expect marks(150) == ["150 no", "20 yes", "9 yes"]
  expect marks(151) == ["150 yes", "20 yes", "9 yes"]
}

test "a plant's name can't run as a formula in the file of samples" {
  core = read_core("", mere.replace("Beech", "=1+1"))
  expect csv.rows(samples_csv(core, Choice.of_whole(core)), ',')[0][5] == "'=1+1 grains"
}

test "rare plants' percentage is rounded once, and is empty where there are no grains" {
  // Elm and Ash have 0.14% each, and Reed is left out.
  core = read_core(
    "",
    "Depth,Age,Elm,Oak,Ash,Reed\nGroup,,Trees,Trees,Trees,Herbs\n0,0,7,4986,7,1\n1,1,0,0,0,1",
  )
  choice = Choice { ..Choice.of_whole(core), sum: PollenSum.of([0, 1, 2]) }
  expect csv.rows(samples_csv(core, choice, combines_rare: true), ',')
      .map(row => row[5..].join(","))
    == ["Oak grains,Oak %,Rare plants grains,Rare plants %", "4986,99.7,14,0.3", "0,,0,"]
}

test "combining keeps each sample's zone, and its columns of grains still make up its pollen sum" {
  (core, choice) = opened_study(each(0..20))
  apart = csv.rows(samples_csv(core, choice), ',')
  combined = csv.rows(samples_csv(core, choice, combines_rare: true), ',')
  expect combined.map(row => row[..5].join(",")) == apart.map(row => row[..5].join(","))
  for row in combined[1..] {
    expect row.size == combined[0].size
    grains = row[5..].chunks(2).map(cells => cells[0].to_int() else panic("it's a count"))
    expect "{grains.sum()}" == row[3]
  }
}
