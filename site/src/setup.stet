// All that the analyst has set. Everything on the page is worked out from it.
import ./choice { Choice }
import ./invent { Seed }
import ./scale { Axis }

pub const first_seed: Seed = 15

// Each pin is clustered again at every move of a drag, and lengthens the page's address.
pub const max_pins = 8

pub data Setup {
  seed: Seed = first_seed,
  choice: Choice = Choice {},
  pinned: List<Choice> = [],
  axis: Axis = :depth,
}
