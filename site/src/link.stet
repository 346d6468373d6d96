// Writes a setup as a short code for the page's address, and reads it back. The parts are the
// core's number, the axis, the choice and then any pinned choices, as in
// "15_depth_111111111110000-0-95-100-0".
import ./choice { Choice, ZoneCount }
import ./core { Core, Span }
import ./invent { Seed, invent_core }
import ./pins { Pins }
import ./plants { Flora, PollenSum }
import ./profiles { MinGrains }
import ./scale { Axis }
import ./setup { Setup }

pub fn write_setup(setup: Setup) -> Text {
  choices = [setup.choice] + setup.pinned.choices
  flora = setup.source.core().flora
  "{setup.source.code()}_{setup.axis.name}_{choices.map(choice => write_choice(choice, flora)).join("_")}"
}

// It's none for anything that the page couldn't show.
pub fn read_setup(code: Str) -> Setup? {
  parts = code.split('_').list()
  if parts.size < 3 { return none }

  seed = try Seed.of(try parts[0].to_int())
  core = invent_core(seed)
  var pinned = Pins()
  for part in parts[3..] {
    if not pinned.add(try read_choice(part, core)) { return none }
  }

  Setup {
    source: :invented(seed),
    axis: try Axis.from_name(parts[1]),
    choice: try read_choice(parts[2], core),
    pinned,
  }
}

fn write_choice(choice: Choice, flora: Flora) -> Text {
  flags = flora.plants().map(plant => if choice.sum.has(plant) { "1" } else { "0" }).join("")
  Span { first, last } = choice.selection
  "{flags}-{first}-{last}-{choice.min_grains}-{choice.zone_count else 0}"
}

fn read_choice(code: Str, core: Core) -> Choice? {
  [flags, top, bottom, least, zones] = code.split('-').list() else return none
  (first, last) = (try top.to_int(), try bottom.to_int())
  if not 0 <= first <= last < core.samples.size { return none }

  Choice {
    sum: try read_sum(flags, core.flora),
    selection: Span { first, last },
    min_grains: try MinGrains.of(try least.to_int()),
    zone_count: if zones == "0" { none } else { try ZoneCount.of(try zones.to_int()) },
  }
}

fn read_sum(flags: Str, flora: Flora) -> PollenSum? {
  if flags.size != flora.taxa.size or not flags.bytes.all(flag => flag is '0' | '1') { return none }
  PollenSum.of(flora.plants().filter(plant => flags[plant] == '1'))
}
