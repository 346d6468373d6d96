import ./helpers/made_up { counts_of }
import ./species { invented_flora }

test "there's one dot for each grain" {
  paths = scatter_grains(counts_of([(:birch, 3), (:elm, 40)]), invented_flora)
  expect paths.map(path => path.bytes.count(byte => byte == 'M'))[..4] == [3, 0, 40, 0]
}

expect [0, 720, 2880, 10_000].map(dot_width) == [2.8, 2.8, 1.4, 0.75]
