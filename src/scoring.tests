pub fn leg_after(home_start: Start, away_start: Start, totals: [Total]) -> Leg {
  var leg = Leg(Pair { home: home_start, away: away_start }, :home)
  for total in totals { leg.throw(total) }
  leg
}

test "each side counts down from its own start" {
  leg = leg_after(321, 281, [60, 45, 100])
  expect (leg.left(:home), leg.left(:away)) == (161, 236)
  expect leg.thrower() is :away and leg.winner() is none
}

test "a turn that would go below zero scores nothing, and play passes on" {
  leg = leg_after(101, 101, [60, 0, 42])
  expect leg.left(:home) == 41 and leg.thrower() is :away
}

test "a side can be left on one, and wins on exactly zero" {
  expect leg_after(101, 101, [100]).winner() is none
  expect leg_after(101, 101, [100, 0, 1]).winner() == :home
  expect leg_after(101, 101, [100, 101]).winner() == :away
}

test "taking back a bust gives back the throw, and no points" {
  var leg = leg_after(101, 101, [60, 0, 42])
  leg.take_back()
  expect leg.left(:home) == 41 and leg.thrower() is :home
}

type Step = throw(Total) | finish | take_back

test "a leg agrees with a chalker who writes down what's left after each turn" (steps: List<Step>) {
  var leg = Leg(Pair { home: 201, away: 141 }, :away)
  var chalk: List<(Int, Int)> = [(201, 141)]
  for step in steps {
    (home, away) = chalk[chalk.size - 1]
    is_home = chalk.size % 2 == 0
    if step is :take_back {
      leg.take_back()
      if chalk.size > 1 { _ = chalk.pop() }
    } else if home > 0 and away > 0 {
      had = if is_home { home } else { away }
      total: Total = if step is :throw(thrown) { thrown } else { Total.of(had) else 0 }
      leg.throw(total)
      now = if had - total < 0 { had } else { had - total }
      chalk.push(if is_home { (now, away) } else { (home, now) })
    }

    expect (leg.left(:home), leg.left(:away)) == chalk[chalk.size - 1]
    expect (leg.thrower() is :home) == (chalk.size % 2 == 0)
  }
}
