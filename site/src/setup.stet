// All that the analyst has set. Everything on the page is worked out from it.
import ./choice { Choice }
import ./invent { Seed }
import ./pins { Pins }
import ./scale { Axis }

pub const first_seed: Seed = 15

pub data Setup {
  seed: Seed = first_seed,
  choice: Choice = Choice {},
  pinned: Pins = Pins(),
  axis: Axis = :depth,
}
