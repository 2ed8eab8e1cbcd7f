const limits = Limits { shortest: 251, opening: 301, longest: 351, win_step: 30, loss_step: 20 }

test "a win raises a start and a loss lowers it, each by its own step" {
  expect limits.next_start(301, has_won: true) == 331
  expect limits.next_start(301, has_won: false) == 281
}

test "a start stops at the limit" {
  expect limits.next_start(each(331, 351), has_won: true) == 351
  expect limits.next_start(each(261, 251), has_won: false) == 251
}

test "those with the longest start share the lead" {
  var starts = Map<Text, Start>()
  expect leaders(starts).is_empty()
  starts["ann"] = 281
  starts["bo"] = 331
  expect leaders(starts) == ["bo"]
  starts["cy"] = 331
  expect leaders(starts) == ["bo", "cy"]
}

test "a double is needed from the given start upward, and never from a start of 1" {
  starts: List<Start> = [1, 2, 130, 131, 9_999]
  expect starts.filter(start => Finish.any_dart.needs_double(start)) == []
  expect starts.filter(start => Finish.double_for_all.needs_double(start)) == [2, 130, 131, 9_999]
  expect starts.filter(start => Finish.double_from(131).needs_double(start)) == [131, 9_999]
}
