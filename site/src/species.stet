// The plants of an invented core.
import colors
import ./plants { Flora, Group, Plant, Taxon }

pub table Species | label: Str   | latin: Str    | group: Group | color: Literal {
  birch           | "Birch"      | "Betula"      | :trees       | "#9cc48a"
  pine            | "Pine"       | "Pinus"       | :trees       | "#27604a"
  elm             | "Elm"        | "Ulmus"       | :trees       | "#7fb8a0"
  oak             | "Oak"        | "Quercus"     | :trees       | "#3c7d54"
  alder           | "Alder"      | "Alnus"       | :trees       | "#6ba35f"
  hazel           | "Hazel"      | "Corylus"     | :shrubs      | "#a9773f"
  juniper         | "Juniper"    | "Juniperus"   | :shrubs      | "#cfa878"
  heather         | "Heather"    | "Calluna"     | :shrubs      | "#7d5536"
  grasses         | "Grasses"    | "Poaceae"     | :herbs       | "#e3bd45"
  mugwort         | "Mugwort"    | "Artemisia"   | :herbs       | "#c4921a"
  cereals         | "Cereals"    | "Cerealia"    | :herbs       | "#e98f35"
  sedges          | "Sedges"     | "Cyperaceae"  | :marsh       | "#c2506b"
  bulrush         | "Bulrush"    | "Typha"       | :marsh       | "#e195a6"
  pondweed        | "Pondweed"   | "Potamogeton" | :aquatics    | "#3f88b5"
  water_lily      | "Water lily" | "Nymphaea"    | :aquatics    | "#8bbcd9"
}

pub const invented_flora =
  Flora.of(Species.all.map(species => species.taxon())) else panic("they're listed by group")

pub fn Species.plant(self) -> Plant { Int(self) }

fn Species.taxon(self) -> Taxon {
  color = colors.parse(@color) else panic("it's a color")
  Taxon { label: @label, group: @group, color, latin: @latin }
}
