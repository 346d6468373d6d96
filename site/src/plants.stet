// The plants whose pollen is counted, and the analyst's choice of them.
import colors { Color }

pub table Group | label: Str     | color: Literal {
  trees         | "Trees"        | "#3c7d54"
  shrubs        | "Shrubs"       | "#a9773f"
  herbs         | "Herbs"        | "#dcb02e"
  marsh         | "Marsh plants" | "#c2506b"
  aquatics      | "Water plants" | "#3f88b5"
}

// The group's own color for its first plant, and lighter or darker ones for the rest. Steps of the
// golden ratio keep each far from the one before, however many there are.
pub fn Group.shade(self, number: Int) -> Color {
  color = colors.parse(@color) else panic("it's a color")
  lift = ((0.5 + 0.618034 * F64(number)) % 1.0) - 0.5
  colors.rgb(lifted(color.red(), lift), lifted(color.green(), lift), lifted(color.blue(), lift))
}

// Mixes in that much white, or black if it's negative.
fn lifted(channel: u8, lift: F64) -> u8 {
  room = if lift > 0.0 { 255 - channel } else { channel }
  u8((F64(channel) + lift * F64(room)).round().to_int_clamped(0, 255))
}

pub const max_plants = 60

// A plant is known by its place among its core's plants.
pub type Plant = Int where 0 <= it < max_plants

pub data Taxon { label: Text, group: Group, color: Color, latin: Text? = none }

// The page is laid out for an invented core's names, of which "Water lily" is the longest.
const usual_name_length = 10

pub fn Taxon.has_long_name(self) -> Bool { @label.char_count() > usual_name_length }

// The plants of one core, which come by group.
pub type Flora { pub readonly taxa: List<Taxon> }
  claim 1 <= @taxa.size <= max_plants
  claim every at in 1..@taxa.size { Int(@taxa[at - 1].group) <= Int(@taxa[at].group) }

// It's none if the plants are too few, too many or out of order.
pub fn Flora.of(taxa: [Taxon]) -> Flora? {
  if not 1 <= taxa.size <= max_plants { return none }
  for at in 1..taxa.size {
    if Int(taxa[at - 1].group) > Int(taxa[at].group) { return none }
  }

  Flora { taxa }
}

pub fn Flora.plants(self) -> List<Plant> { List.filled_by(@taxa.size, plant => plant) }

// The groups that have any plants.
pub fn Flora.groups(self) -> List<Group> {
  Group.all.filter(group => @taxa.any(taxon => taxon.group == group))
}

pub fn Flora.plants_in(self, groups: [Group]) -> List<Plant> {
  claim every plant: Plant {
    result.has(plant) == (plant < @taxa.size and groups.has(@taxa[plant].group))
  }

  @plants().filter(plant => groups.has(@taxa[plant].group))
}

// The plants whose grains make up the total that percentages are taken of.
pub type PollenSum { pub readonly plants: List<Plant> }
  claim @plants.size <= max_plants
  claim every later, plant in @plants {
    every earlier in 0..later { @plants[earlier] < plant }
  }

pub fn PollenSum.of(chosen: [Plant]) -> PollenSum {
  claim every plant: Plant { result.has(plant) == chosen.has(plant) }

  var plants = List<Plant>()
  for plant in 0..max_plants {
    if chosen.has(plant) { plants.push(plant) }
  }

  PollenSum { plants }
}

pub fn PollenSum.of_groups(groups: [Group], flora: Flora) -> PollenSum {
  claim every plant: Plant {
    result.has(plant) == (plant < flora.taxa.size and groups.has(flora.taxa[plant].group))
  }

  PollenSum.of(flora.plants_in(groups))
}

pub fn PollenSum.has(self, plant: Plant) -> Bool { @plants.has(plant) }

pub type Coverage = nothing | part | whole

pub fn PollenSum.coverage(self, group: Group, flora: Flora) -> Coverage {
  members = flora.plants_in([group])
  if members.all(plant => @has(plant)) { return :whole }
  if members.any(plant => @has(plant)) { :part } else { :nothing }
}

pub fn PollenSum.toggle(edit self, plant: Plant) {
  claim every other: Plant { (@has(other) == (old self).has(other)) == (other != plant) }

  @set([plant], not @has(plant))
}

// A group that's wholly in is taken out, and any other is put in whole.
pub fn PollenSum.toggle_group(edit self, group: Group, flora: Flora) {
  spec was_whole = every plant, taxon in flora.taxa {
    taxon.group != group or (old self).has(plant)
  }

  claim every plant: Plant {
    is_member = plant < flora.taxa.size and flora.taxa[plant].group == group
    @has(plant) == if is_member { not was_whole } else { (old self).has(plant) }
  }

  @set(flora.plants_in([group]), @coverage(group, flora) != :whole)
}

fn PollenSum.set(edit self, changed: [Plant], is_wanted: Bool) {
  claim every plant: Plant {
    @has(plant) == if changed.has(plant) { is_wanted } else { (old self).has(plant) }
  }

  self = PollenSum.of(
    if is_wanted { @plants + changed } else { @plants.filter(plant => not changed.has(plant)) }
  )
}
