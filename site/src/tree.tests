import ./helpers/made_up { all_of, core_of, likely_choice }
import ./invent { Seed, invent_core }
import ./zones { find_zones }

test "the tree joins like neighbors first, and passes over sparse samples" {
  pond = core_of("oo.pp")
  choice = all_of("oo.pp", zone_count: 2)
  zoning = find_zones(pond, choice)
  expect tree_path(zoning, Scale(pond, :depth, choice.selection))
    == "M0,10H0V30H0" + "M0,70H0V90H0" + "M0,20H100V80H0"
  expect tree_cut(zoning) == 50.0
}

test "a single zone has no cut" {
  expect tree_cut(find_zones(core_of("oop"), all_of("oop", zone_count: 1))) is none
}

test "the cut crosses one branch for each zone" (seed: Seed, number: u16) {
  (core, choice) = (invent_core(seed), likely_choice(number))
  zoning = find_zones(core, choice)
  path = tree_path(zoning, Scale(core, :age, choice.selection))
  expect path.bytes.count(byte => byte == 'V') == max(zoning.counted.size - 1, 0)
  expect (tree_cut(zoning) is none) == (zoning.zones.size == 1)

  // A fork that's right on the cut may count on either side of it.
  forks = path.split('V').list()[..zoning.merges.size].map(part => part.cut_last('H').1?.to_float())
  if tree_cut(zoning) is some(cut) {
    places = forks.map(fork => fork else panic("each fork has a place"))
    expect places.count(x => x > cut) <= zoning.zones.size - 1 <= places.count(x => x >= cut)
  }
}

test "samples that are all alike make a flat tree, with no cut" {
  (pond, choice) = (core_of("oo"), all_of("oo", zone_count: 2))
  zoning = find_zones(pond, choice)
  expect tree_path(zoning, Scale(pond, :depth, choice.selection)) == "M0,25H0V75H0"
  expect tree_cut(zoning) is none
}
