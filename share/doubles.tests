fn labels(total: Int) -> Text {
  possible_doubles(total).map(double => double.label()).join(" ")
}

test "a double is possible only if at most two darts can score the rest" {
  expect labels(2) == "D1" and labels(7) == "D1 D2 D3"
  expect labels(131) == "D7 D10 D12 D13 D15 D16 D17 D18 D19 D20 Bull"
  expect labels(170) == "Bull"
  expect possible_doubles(50).size == 21
}

test "no double ends 1, the bogey numbers or anything over 170" {
  expect List.filled_by(171, i => i + 1).filter(total => possible_doubles(total).is_empty())
    == [1, 159, 162, 163, 165, 166, 168, 169, 171]
  expect labels(each(0, 174, 177, 180)) == ""
}

test "doubles are offered only to someone who needs one, for just what's left" {
  expect doubles_to_offer(4, 4, needs_double: true) == [Double.bed(1), Double.bed(2)]
  expect doubles_to_offer(4, each(2, 3, 6), needs_double: true).is_empty()
  expect doubles_to_offer(4, 4, needs_double: false).is_empty()
}

test "someone who needs a double busts on 1, and on zero without one" {
  expect bust_of(40, 38, needs_double: true, has_hit_double: false) is none
  expect bust_of(40, 39, needs_double: true, has_hit_double: false) == :leaves_one
  expect bust_of(40, 40, needs_double: true, has_hit_double: true) is none
  expect bust_of(40, 40, needs_double: true, has_hit_double: false) == :no_double
  expect bust_of(159, 159, needs_double: true, has_hit_double: false) == :no_possible_double
  expect bust_of(40, 41, needs_double: each(true, false), has_hit_double: false) == :below_zero
  expect bust_of(40, each(39, 40), needs_double: false, has_hit_double: false) is none
}
