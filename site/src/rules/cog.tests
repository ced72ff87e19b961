test "beats 0, 8, 16 fall on the first slot, and the next ones on the second" {
  expect [0, 8, 16, 1, 9, 17, 7, 296].map(slot_of) == [0, 0, 0, 1, 1, 1, 7, 0]
}

test "a turn moves each setting to the next slot, and the last slot's to the first" {
  cog = Cog { keepers: [:red, none, :green, none, none, none, none, :violet] }
  expect Setting.turn.apply(cog, []).keepers
    == [:violet, :red, none, :green, none, none, none, none]
}

test "any hens who share get one run each, from the top down, with the longer runs first" {
  chosen = each(1..32)
  hens = Breed.all.filter(breed => ((chosen >> Int(breed)) & 1) == 1)
  keepers = Setting.share.apply(all_open, hens).keepers.filter_map(it => it)
  runs = hens.map(hen => keepers.count(it => it == hen))
  expect runs.sum() == 8 and keepers == keepers.sorted_by(it => Int(it))
  expect runs == runs.sorted().reversed() and runs[0] - runs[runs.size - 1] <= 1
}
