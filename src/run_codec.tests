test "any runs read back the same" (runs: List<PackedRun>) { expect decode(encode(runs)) == runs }

test "the runs of someone who types and corrects take two bytes each" {
  runs = List.filled_by(1000, at => PackedRun {
    author: 0,
    time: at * 12,
    length: 10,
    deletion: none,
    is_fence: true,
  })

  expect encode(runs).size == 2000
}
