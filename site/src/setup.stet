// All that the analyst has set. Everything on the page is worked out from it.
import ./choice { Choice }
import ./invent { Seed, invent_core }
import ./pins { Pins }
import ./scale { Axis }

pub const first_seed: Seed = 15
pub const first_choice = Choice.of_whole(invent_core(first_seed))

pub data Setup {
  seed: Seed = first_seed,
  choice: Choice = first_choice,
  pinned: Pins = Pins(),
  axis: Axis = :depth,
}
