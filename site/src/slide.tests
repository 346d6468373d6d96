test "there's one dot for each grain" {
  paths = scatter_grains(Counts([(:birch, 3), (:elm, 40)]))
  expect paths.map(path => path.bytes.count(byte => byte == 'M'))[..4] == [3, 0, 40, 0]
}
