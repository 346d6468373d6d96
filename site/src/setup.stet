// All that the analyst has set. Everything on the page is worked out from it.
import ./choice { Choice }
import ./invent { Seed, invent_core }
import ./pins { Pins }
import ./plants { Plant }
import ./scale { Axis }
import ./source { Source }

pub const first_seed: Seed = 15
pub const first_choice = Choice.of_whole(invent_core(first_seed))

pub data Setup {
  source: Source = :invented(first_seed),
  choice: Choice = first_choice,
  pinned: Pins = Pins(),
  axis: Axis = :depth,
  combines_rare: Bool = false,
}

// The plants, depths and pins of one core mean nothing in another that has different ones.
pub fn Setup.start_on(edit self, source: Source) {
  spec core = source.core()
  claim identical(@source, source) and @pinned.choices.is_empty()
  claim every plant: Plant { @choice.sum.has(plant) == (plant < core.flora.taxa.size) }
  claim @choice.selection.first == 0 and @choice.selection.last == core.samples.size - 1
  claim @choice.min_grains == old @choice.min_grains
    and @choice.zone_count == old @choice.zone_count
    and @axis == old @axis
    and @combines_rare == old @combines_rare

  Choice { sum, selection, .. } = Choice.of_whole(source.core())
  self = Setup { ..self, source, choice: Choice { ..@choice, sum, selection }, pinned: Pins() }
}
