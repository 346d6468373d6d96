// The plants whose pollen is counted, and the analyst's choice of them.

pub table Group | label: Str     | color: Literal {
  trees         | "Trees"        | "#3c7d54"
  shrubs        | "Shrubs"       | "#a9773f"
  herbs         | "Herbs"        | "#dcb02e"
  marsh         | "Marsh plants" | "#c2506b"
  aquatics      | "Water plants" | "#3f88b5"
}

pub table Plant | label: Str   | latin: Str    | group: Group | color: Literal {
  birch         | "Birch"      | "Betula"      | :trees       | "#9cc48a"
  pine          | "Pine"       | "Pinus"       | :trees       | "#27604a"
  elm           | "Elm"        | "Ulmus"       | :trees       | "#7fb8a0"
  oak           | "Oak"        | "Quercus"     | :trees       | "#3c7d54"
  alder         | "Alder"      | "Alnus"       | :trees       | "#6ba35f"
  hazel         | "Hazel"      | "Corylus"     | :shrubs      | "#a9773f"
  juniper       | "Juniper"    | "Juniperus"   | :shrubs      | "#cfa878"
  heather       | "Heather"    | "Calluna"     | :shrubs      | "#7d5536"
  grasses       | "Grasses"    | "Poaceae"     | :herbs       | "#e3bd45"
  mugwort       | "Mugwort"    | "Artemisia"   | :herbs       | "#c4921a"
  cereals       | "Cereals"    | "Cerealia"    | :herbs       | "#e98f35"
  sedges        | "Sedges"     | "Cyperaceae"  | :marsh       | "#c2506b"
  bulrush       | "Bulrush"    | "Typha"       | :marsh       | "#e195a6"
  pondweed      | "Pondweed"   | "Potamogeton" | :aquatics    | "#3f88b5"
  water_lily    | "Water lily" | "Nymphaea"    | :aquatics    | "#8bbcd9"
}

pub const plant_count = 15

pub fn Group.plants(self) -> List<Plant> { Plant.all.filter(plant => plant.group == self) }

// The plants whose grains make up the total that percentages are taken of.
pub type PollenSum { is_chosen: [Bool; plant_count] }

pub fn PollenSum.of(plants: [Plant]) -> PollenSum {
  claim every plant: Plant { result.has(plant) == plants.has(plant) }

  var is_chosen = [false; plant_count]
  for plant in plants { is_chosen[Int(plant)] = true }
  PollenSum { is_chosen }
}

pub fn PollenSum.of_groups(groups: [Group]) -> PollenSum {
  claim every plant: Plant { result.has(plant) == groups.has(plant.group) }

  PollenSum.of(Plant.all.filter(plant => groups.has(plant.group)))
}

pub fn PollenSum.has(self, plant: Plant) -> Bool { @is_chosen[Int(plant)] }

pub fn PollenSum.plants(self) -> List<Plant> {
  claim every plant: Plant { result.count_of(plant) == Int(@has(plant)) }

  Plant.all.filter(plant => @has(plant))
}

pub type Coverage = nothing | part | whole

pub fn PollenSum.coverage(self, group: Group) -> Coverage {
  members = group.plants()
  if members.all(plant => @has(plant)) { return :whole }
  if members.any(plant => @has(plant)) { :part } else { :nothing }
}

pub fn PollenSum.toggle(edit self, plant: Plant) {
  claim every other: Plant { (@has(other) == (old self).has(other)) == (other != plant) }

  @is_chosen[Int(plant)] = not @has(plant)
}

// A group that's wholly in is taken out, and any other is put in whole.
pub fn PollenSum.toggle_group(edit self, group: Group) {
  spec was_whole = every plant: Plant { plant.group != group or (old self).has(plant) }
  claim every plant: Plant {
    @has(plant) == if plant.group == group { not was_whole } else { (old self).has(plant) }
  }

  is_wanted = @coverage(group) != :whole
  for plant in group.plants() { @is_chosen[Int(plant)] = is_wanted }
}
