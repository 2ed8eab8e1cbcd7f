// How a game is scored. Two sides take turns to count down to exactly zero.
import ../share/darts { Total }
import ../share/doubles { Answer, bust_of, Double, doubles_to_offer, three_darts_end_on }
import ../share/sides { Pair, Side }

pub type Start = Int where 1 <= it <= 9_999, "Choose a start from 1 to 9,999."

// A turn that's bust scores nothing. Only one that had to win on a double, and did, has a `double`.
pub data Turn { side: Side, total: Total, is_bust: Bool, double: Double? = none }

pub fn Turn.points_for(self, side: Side) -> Int {
  if @side == side and not @is_bust { @total } else { 0 }
}

pub fn points_scored(turns: [Turn], side: Side) -> Int { turns.sum(turn => turn.points_for(side)) }

// Only the turns are kept, so what's left can't disagree with them.
pub data Leg {
  starts: Pair<Start>,
  first: Side,
  turns: List<Turn> = [],
  needs_double: Pair<Bool> = Pair { home: false, away: false },
} where points_scored(turns, :home) <= starts.home and points_scored(turns, :away) <= starts.away

pub fn Leg.new(starts: Pair<Start>, first: Side, needs_double: Pair<Bool>) -> Leg {
  claim result.left(:home) == starts.home and result.left(:away) == starts.away
  claim result.thrower() == first

  Leg { starts, first, needs_double }
}

pub fn Leg.left(self, side: Side) -> Int {
  claim 0 <= result <= @starts.get(side)

  @starts.get(side) - points_scored(@turns, side)
}

pub fn Leg.winner(self) -> Side? {
  claim if result is some(side) { @left(side) == 0 } else { @left(:home) > 0 and @left(:away) > 0 }

  if @left(:home) == 0 { return :home }
  if @left(:away) == 0 { return :away }
  none
}

// Whose turn it is, if nobody has won.
pub fn Leg.thrower(self) -> Side { @turns.last()?.side.other() else @first }

// Returns why the thrower can't give this answer with this total, or none if they can.
pub fn Leg.answer_refusal(self, total: Total, answer: Answer?) -> Text? {
  claim (result is none) == @takes_answer(total, answer)

  side = @thrower()
  (left, needs_double) = (@left(side), @needs_double.get(side))
  given = answer else {
    if doubles_to_offer(left, total, needs_double).is_empty() { return none }
    return "Say which double your last dart hit, or that there was no double."
  }

  if not needs_double { return "You don't need a double in this game." }
  double = try given.double()
  if total != left {
    return "Only a turn that reaches exactly zero can have a double."
  }

  if not double.can_end(total) {
    return "Three darts can't score {total} and end on {double.label()}."
  }

  none
}

pub spec fn Leg.takes_answer(self, total: Total, answer: Answer?) -> Bool {
  needs_double = @needs_double.get(@thrower())
  is_going_out = needs_double and total == @left(@thrower())
  match answer {
    some(:hit(double)) => is_going_out and three_darts_end_on(double, total)
    some(:no_double) => needs_double
    none => not (is_going_out and any double: Double { three_darts_end_on(double, total) })
  }
}

// Whether the thrower's turn would be a bust.
pub spec fn Leg.busts(self, total: Total, double: Double?) -> Bool {
  after = @left(@thrower()) - total
  after < 0 or (@needs_double.get(@thrower()) and (after == 1 or (after == 0 and double is none)))
}

pub fn Leg.throw(edit self, total: Total, double: Double? = none) {
  require @winner() is none
  claim never panics
  spec thrower = old @thrower()
  spec had = old @left(thrower)
  spec has_bust = (old self).busts(total, double)
  claim @left(thrower) == if has_bust { had } else { had - total }
  claim @thrower() == thrower.other()

  // A turn never changes the other side's score, or wins the game for them.
  claim @left(thrower.other()) == old @left(thrower.other())
  claim @winner() == if total == had and not has_bust { some(thrower) } else { none }

  side = @thrower()
  is_bust = bust_of(@left(side), total, @needs_double.get(side), double is not none) is not none

  // allow(slow-guard): a leg has a few dozen turns.
  @turns.push(Turn { side, total, is_bust, double })
}

// allow(slow-guard): a leg has a few dozen turns.
pub fn Leg.take_back(edit self) { _ = @turns.pop() }

// Nothing calls this. It's here to be proved.
pub fn taking_back_undoes_a_turn(leg: Leg, total: Total, double: Double?) -> Bool {
  claim result

  if leg.winner() is not none { return true }
  var played = leg
  played.throw(total, double)
  played.take_back()
  played == leg
}
