// Everything that the analyst chooses which can change the zones.
import ./core { Core, Span }
import ./plants { PollenSum }
import ./profiles { MinGrains }

pub const max_zones = 12

pub type ZoneCount = Int where 1 <= it <= max_zones

// With no `zone_count`, there are as many zones as stand out from chance.
pub data Choice {
  sum: PollenSum,
  selection: Span,
  min_grains: MinGrains = 100,
  zone_count: ZoneCount? = none,
}

// All of a core's plants and depths.
pub fn Choice.of_whole(core: Core) -> Choice {
  Choice { sum: PollenSum.of(core.flora.plants()), selection: core.whole() }
}
