import ./made_up { core_of }
import ./plants { PollenSum }
import ./profiles { profiles_of }

const pond = core_of("og..s")
const span = Span { first: 0, last: 4 }
const made = profiles_of(pond.counts(), PollenSum.of(Plant.all), 100)

test "a silhouette follows the percentages, and breaks off at sparse samples" {
  expect runs(made, span, true) == [Span { first: 2, last: 3 }]
  expect silhouette(made, Scale(pond, :depth, span), [:oak])
    == "M0,0L75,0L75,10L10,30L10,40L0,40Z" + "M0,80L15,80L15,90L15,100L0,100Z"
}

test "a column fits its plant's highest trusted percentage" {
  expect [Plant.oak, :sedges, :heather].map(plant => column_width(made, span, plant))
    == [80, 80, 20]
  expect column_width(made, Span { first: 1, last: 4 }, :oak) == 20
  expect column_width(made, span, :hazel) == 30
}
