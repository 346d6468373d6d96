// The choices that the analyst has pinned.
import ./choice { Choice }

// Each pin is clustered again at every move of a drag, and lengthens the page's address.
pub const max_pins = 8

// A pin is known by its choice, so no two are the same.
pub type Pins { pub readonly choices: List<Choice> }
  claim @choices.size <= max_pins and @choices.all_distinct(choice => choice)

pub fn Pins.new() -> Pins { Pins { choices: [] } }

pub fn Pins.are_full(self) -> Bool { @choices.size == max_pins }

pub fn Pins.can_add(self, choice: Choice) -> Bool { not @are_full() and not @choices.has(choice) }

// Returns false if there's no room for it, or it's pinned already.
pub fn Pins.add(edit self, choice: Choice) -> Bool {
  claim result == (old @choices.size < 8 and not old @choices.has(choice))
  claim @choices == if result { old @choices + [choice] } else { old @choices }

  if not @can_add(choice) { return false }
  @choices.push(choice)
  true
}

pub fn Pins.remove(edit self, choice: Choice) {
  claim @choices == (old @choices).filter(other => other != choice)

  @choices.retain(other => other != choice)
}
