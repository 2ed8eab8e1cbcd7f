// How a game is scored. Two sides take turns to count down to exactly zero.
import ../share/darts { Total }
import ../share/sides { Pair, Side }

pub type Start = Int where 1 <= it <= 9_999, "Choose a start from 1 to 9,999."

// A turn is bust if its total would have gone below zero.
pub data Turn { side: Side, total: Total, is_bust: Bool }

pub fn Turn.points_for(self, side: Side) -> Int {
  if @side == side and not @is_bust { @total } else { 0 }
}

pub fn points_scored(turns: [Turn], side: Side) -> Int { turns.sum(turn => turn.points_for(side)) }

// Only the turns are kept, so what's left can't disagree with them.
pub data Leg { starts: Pair<Start>, first: Side, turns: List<Turn> = [] }
  where points_scored(turns, :home) <= starts.home and points_scored(turns, :away) <= starts.away

pub fn Leg.new(starts: Pair<Start>, first: Side) -> Leg {
  claim result.left(:home) == starts.home and result.left(:away) == starts.away
  claim result.thrower() == first

  Leg { starts, first }
}

pub fn Leg.left(self, side: Side) -> Int {
  claim 0 <= result <= @starts.get(side)

  @starts.get(side) - points_scored(@turns, side)
}

pub fn Leg.winner(self) -> Side? {
  claim if result is some(side) { @left(side) == 0 } else { @left(:home) > 0 and @left(:away) > 0 }

  if @left(:home) == 0 { return :home }
  if @left(:away) == 0 { return :away }
  none
}

// Whose turn it is, if nobody has won.
pub fn Leg.thrower(self) -> Side { @turns.last()?.side.other() else @first }

pub fn Leg.throw(edit self, total: Total) {
  require @winner() is none
  claim never panics
  spec thrower = old @thrower()
  spec had = old @left(thrower)
  claim @left(thrower) == if total > had { had } else { had - total }
  claim @thrower() == thrower.other()

  // A turn never changes the other side's score, or wins the game for them.
  claim @left(thrower.other()) == old @left(thrower.other())
  claim @winner() == if total == had { some(thrower) } else { none }

  side = @thrower()
  is_bust = total > @left(side)

  // allow(slow-guard): a leg has a few dozen turns.
  @turns.push(Turn { side, total, is_bust })
}

// allow(slow-guard): a leg has a few dozen turns.
pub fn Leg.take_back(edit self) { _ = @turns.pop() }

// Nothing calls this. It's here to be proved.
pub fn taking_back_undoes_a_turn(leg: Leg, total: Total) -> Bool {
  claim result

  if leg.winner() is not none { return true }
  var played = leg
  played.throw(total)
  played.take_back()
  played == leg
}
