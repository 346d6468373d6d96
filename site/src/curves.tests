import ./helpers/made_up { core_of, sum_of }
import ./profiles { profiles_of }
import ./species { Species }

const pond = core_of("og..s")
const span = Span { first: 0, last: 4 }
const made = profiles_of(pond.counts(), sum_of(Species.all), 100)

fn curve(plant: Species, selection: Span = span) -> Curve {
  curve_of(:single(plant.plant()), pond.counts(), made, Choice {
    ..Choice.of_whole(pond),
    selection,
  }) else panic("it's chosen")
}

test "a silhouette follows the percentages, and breaks off at sparse samples" {
  expect runs(made, span, true) == [Span { first: 2, last: 3 }]
  expect silhouette(curve(:oak), Scale(pond, :depth, span))
    == "M0,0L75,0L75,10L10,30L10,40L0,40Z" + "M0,80L15,80L15,90L15,100L0,100Z"
}

test "a column fits its plant's highest trusted percentage" {
  expect [Species.oak, :sedges, :heather].map(plant => column_width(curve(plant))) == [80, 80, 20]
  expect column_width(curve(:oak, selection: Span { first: 1, last: 4 })) == 20
  expect column_width(curve(:hazel)) == 30
}
