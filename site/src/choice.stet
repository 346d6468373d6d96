// Everything that the analyst chooses which can change the zones.
import ./core { Span, sample_count, whole_core }
import ./plants { Plant, PollenSum }
import ./profiles { MinGrains }

pub const max_zones = 12

pub type ZoneCount = Int where 1 <= it <= max_zones

// With no `zone_count`, there are as many zones as stand out from chance.
pub data Choice {
  sum: PollenSum = PollenSum.of(Plant.all),
  selection: Span = whole_core,
  min_grains: MinGrains = 100,
  zone_count: ZoneCount? = none,
} where selection.last < sample_count
