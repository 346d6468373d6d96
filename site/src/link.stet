// Writes a setup as a short code for the page's address, and reads it back. The parts are the
// core's number or fingerprint, the axis, the choice and then any pinned choices, as in
// "15_depth_111111111110000-0-95-100-0". If rare plants are combined, the axis is "depth-rare".
import ./choice { Choice, ZoneCount }
import ./core { Core, Span }
import ./invent { Seed }
import ./pins { Pins }
import ./plants { Flora, PollenSum }
import ./profiles { MinGrains }
import ./scale { Axis }
import ./setup { Setup }
import ./source { Source, file_prefix }

const rare_mark = "-rare"

pub fn write_setup(setup: Setup) -> Text {
  choices = [setup.choice] + setup.pinned.choices
  flora = setup.source.core().flora
  mark = if setup.combines_rare { rare_mark } else { "" }
  "{setup.source.code()}_{setup.axis.name}{mark}_{choices.map(choice => write_choice(choice, flora)).join("_")}"
}

// Whether the code was made with an opened core, other than the one that's kept.
pub fn needs_its_file(code: Str, kept: Source?) -> Bool {
  code.starts_with(file_prefix) and kept?.code() != code.cut('_').0
}

// It's none for anything that the page couldn't show.
pub fn read_setup(code: Str, kept: Source? = none) -> Setup? {
  parts = code.split('_').list()
  if parts.size < 3 { return none }

  source = try read_source(parts[0], kept)
  core = source.core()
  var pinned = Pins()
  for part in parts[3..] {
    if not pinned.add(try read_choice(part, core)) { return none }
  }

  marked_axis = parts[1].strip_suffix(rare_mark)
  Setup {
    source,
    axis: try Axis.from_name(marked_axis else parts[1]),
    combines_rare: marked_axis is not none,
    choice: try read_choice(parts[2], core),
    pinned,
  }
}

fn read_source(code: Str, kept: Source?) -> Source? {
  if kept?.code() == code { kept } else { :invented(try Seed.of(try code.to_int())) }
}

fn write_choice(choice: Choice, flora: Flora) -> Text {
  flags = flora.plants().map(plant => if choice.sum.has(plant) { "1" } else { "0" }).join("")
  Span { first, last } = choice.selection
  "{flags}-{first}-{last}-{choice.min_grains}-{choice.zone_count else 0}"
}

fn read_choice(code: Str, core: Core) -> Choice? {
  [flags, top, bottom, least, zones] = code.split('-').list() else return none
  (first, last) = (try top.to_int(), try bottom.to_int())
  if not 0 <= first <= last < core.samples.size { return none }

  Choice {
    sum: try read_sum(flags, core.flora),
    selection: Span { first, last },
    min_grains: try MinGrains.of(try least.to_int()),
    zone_count: if zones == "0" { none } else { try ZoneCount.of(try zones.to_int()) },
  }
}

fn read_sum(flags: Str, flora: Flora) -> PollenSum? {
  if flags.size != flora.taxa.size or not flags.bytes.all(flag => flag is '0' | '1') { return none }
  PollenSum.of(flora.plants().filter(plant => flags[plant] == '1'))
}
