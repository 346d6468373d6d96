import ./made_up { all_of, core_of }
import ./zones { find_zones }

test "the tree joins like neighbors first, and passes over sparse samples" {
  pond = core_of("oo.pp")
  choice = all_of("oo.pp", zone_count: 2)
  zoning = find_zones(pond.counts(), choice)
  expect tree_path(zoning, Scale(pond, :depth, choice.selection))
    == "M0,10H0V30H0" + "M0,70H0V90H0" + "M0,20H100V80H0"
  expect tree_cut(zoning) == 50.0
}

test "a single zone has no cut" {
  expect tree_cut(find_zones(core_of("oop").counts(), all_of("oop", zone_count: 1))) is none
}
