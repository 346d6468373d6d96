import ./helpers/made_up { core_at, samples_of }

test "samples and dates are written in order of depth, and share a row where they meet" {
  // It's dated at 0, 16 and 116 cm.
  lines = write_core(core_at([5, 160, 10_400], samples_of("o.p"))).lines()
  expect lines[0].starts_with("Depth,Age,Birch,Pine,") and lines[0].ends_with(",Water lily")
  expect lines[1].starts_with("Group,,Trees,Trees,") and lines[1].ends_with(",Water plants")
  expect lines[2..] == [
    "0,0,,,,,,,,,,,,,,,",
    "0.5,,0,0,0,150,0,50,0,0,0,0,0,0,0,0,0",
    "16,160,0,0,0,0,0,0,0,9,0,0,0,0,0,0,0",
    "116,3160,,,,,,,,,,,,,,,",
    "1040,,0,150,0,0,0,50,0,0,0,0,0,0,0,0,0",
  ]
}
