const neither = Pair { home: false, away: false }
pub const only_home = Pair { home: true, away: false }

pub fn leg_after(
  home_start: Start,
  away_start: Start,
  totals: [Total],
  needs_double: Pair<Bool> = neither,
) -> Leg {
  var leg = Leg(Pair { home: home_start, away: away_start }, :home, needs_double)
  for total in totals { leg.throw(total) }
  leg
}

test "each side counts down from its own start" {
  leg = leg_after(321, 281, [60, 45, 100])
  expect (leg.left(:home), leg.left(:away)) == (161, 236)
  expect leg.thrower() is :away and leg.winner() is none
}

test "a turn that would go below zero scores nothing, and play passes on" {
  leg = leg_after(101, 101, [60, 0, 42])
  expect leg.left(:home) == 41 and leg.thrower() is :away
}

test "a side can be left on one, and wins on exactly zero" {
  expect leg_after(101, 101, [100]).winner() is none
  expect leg_after(101, 101, [100, 0, 1]).winner() == :home
  expect leg_after(101, 101, [100, 101]).winner() == :away
}

test "taking back a bust gives back the throw, and no points" {
  var leg = leg_after(101, 101, [60, 0, 42])
  leg.take_back()
  expect leg.left(:home) == 41 and leg.thrower() is :home
}

type Step = throw(Total) | finish | take_back

test "a leg agrees with a chalker who writes down what's left after each turn" (steps: List<Step>) {
  var leg = Leg(Pair { home: 201, away: 141 }, :away, neither)
  var chalk: List<(Int, Int)> = [(201, 141)]
  for step in steps {
    (home, away) = chalk[chalk.size - 1]
    is_home = chalk.size % 2 == 0
    if step is :take_back {
      leg.take_back()
      if chalk.size > 1 { _ = chalk.pop() }
    } else if home > 0 and away > 0 {
      had = if is_home { home } else { away }
      total: Total = if step is :throw(thrown) { thrown } else { Total.of(had) else 0 }
      leg.throw(total)
      now = if had - total < 0 { had } else { had - total }
      chalk.push(if is_home { (now, away) } else { (home, now) })
    }

    expect (leg.left(:home), leg.left(:away)) == chalk[chalk.size - 1]
    expect (leg.thrower() is :home) == (chalk.size % 2 == 0)
  }
}

// ## Finishing on a double

test "only a side that needs a double busts on one, or on zero without a double" {
  leg = leg_after(101, 101, [each(100, 101), 100], only_home)
  expect (leg.left(:home), leg.left(:away)) == (101, 1) and leg.thrower() is :home
}

test "a double wins, and is taken back with its total" {
  before = leg_after(101, 101, [61, 0], only_home)
  var leg = copy before
  leg.throw(40, Double.bed(20))
  expect leg.winner() == :home and leg.turns.last()?.double == Double.bed(20)
  leg.take_back()
  expect leg == before
}

// This throws every pair of darts before every double, and returns each total with its last dart.
fn every_finish() -> Set<(Int, Double)> {
  var darts: List<Int> = [0, 25, 50], last_darts: List<(Int, Double)> = [(50, :bull)]
  for bed in 1..=20 {
    darts += [bed, 2 * bed, 3 * bed]
    last_darts.push((2 * bed, :bed(bed)))
  }

  var finishes = Set<(Int, Double)>()
  for first in darts {
    for second in darts {
      for (last, double) in last_darts { finishes.add((first + second + last, double)) }
    }
  }

  finishes
}

test "on every score, the answers that are accepted are those that real darts could give" {
  finishes = every_finish()
  for left in 2..=180 {
    total = Total.of(left) else continue
    (needing, spared) = (leg_after(left, 101, [], only_home), leg_after(left, 101, []))
    for double in doubles.possible_doubles(50) {
      answer = Answer.hit(double)
      expect (needing.answer_refusal(total, answer) is none) == finishes.has((left, double))
      expect leg_after(left + 2, 101, [], only_home).answer_refusal(total, answer) is not none
      expect spared.answer_refusal(total, answer) is not none
    }

    is_asked = doubles.possible_doubles(50).any(double => finishes.has((left, double)))
    expect (needing.answer_refusal(total, none) is not none) == is_asked
    expect needing.answer_refusal(total, Answer.no_double) is none
    expect spared.answer_refusal(total, none) is none
    expect spared.answer_refusal(total, Answer.no_double) is not none
  }
}

// These aim at the scores where a double matters. `pick` chooses among the doubles, or none.
type Aim = leave(Near) | go_out(pick: u8) | score(Total) | undo
type Near = Int where -1 <= it <= 3 and it != 0

test "a leg with doubles agrees with a chalker too" (aims: List<Aim>, needs_double: Pair<Bool>) {
  var leg = Leg(Pair { home: 159, away: 141 }, :home, needs_double)
  var chalk: List<(Int, Int)> = [(159, 141)]
  for aim in aims {
    (home, away) = chalk[chalk.size - 1]
    is_home = chalk.size % 2 == 1
    (had, needs) = if is_home { (home, needs_double.home) } else { (away, needs_double.away) }
    if aim is :undo {
      leg.take_back()
      if chalk.size > 1 { _ = chalk.pop() }
    } else if home > 0 and away > 0 {
      total = Total.of(match aim {
        :leave(near) => had - near
        :score(thrown) => thrown
        else => had
      }) else continue

      offered = doubles_to_offer(had, total, needs)
      double = if aim is :go_out(pick) { offered.get(Int(pick) % (offered.size + 1)) } else { none }
      leg.throw(total, double)
      least = if needs and double is none { 2 } else { 0 }
      now = if had - total < least { had } else { had - total }
      chalk.push(if is_home { (now, away) } else { (home, now) })
    }

    expect (leg.left(:home), leg.left(:away)) == chalk[chalk.size - 1]
    expect (leg.thrower() is :home) == (chalk.size % 2 == 1)
  }
}

test "every suggested way out wins, from every score that a player can be on" {
  set_time_limit(2m)
  needs_double = each(false, true)
  for left in 1..=9_999 {
    way = (if needs_double { darts.way_out_on_double(left) } else { darts.way_out(left) })
      else continue
    total =
      Total.of(way.sum(name => darts.points_of(name))) else panic("three darts can't score it")
    double =
      doubles.possible_doubles(50).first_where(last => needs_double and last.label() == way.last())
    var leg = leg_after(left, 101, [], Pair { home: needs_double, away: false })
    expect way.size <= 3 and leg.answer_refusal(total, double.map(last => Answer.hit(last))) is none
    leg.throw(total, double)
    expect leg.winner() == :home
  }
}
