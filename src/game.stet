// A game between two regulars, from the challenge to its confirmation.
import ../share/sides { Pair, Side }
import ./scoring { Leg, Start, Turn }
import ../share/darts { Total }
import ../share/doubles { Double }

// Ids sort confirmations into the order that they were made, even where their times tie or go back.
// Those that were saved before there were ids have "".
pub data Confirmation { by: Text, at: Moment, next_starts: Pair<Start>, id: Text = "" }

// A game that's been won is still `playing` until it's confirmed, since the winning turn can be
// taken back.
pub type Stage = challenged | playing | confirmed(Confirmation) | called_off(by: Text)

pub data Game {
  season: Int,
  players: Pair<Text>,  // their account ids
  began: Moment,
  leg: Leg,
  stage: Stage = :challenged,

  // This goes up whenever the stage or the turns change, and each call says which one it was meant
  // for. A count of turns wouldn't do, since a late copy of a turn could undo its take-back.
  revision: Int = 0,

  // These two last until the next revision.
  taken_back: Turn? = none,
  wants_to_stop: Side? = none,
} where players.home != players.away

// Which game a call is for, and how far it had got on the caller's screen.
pub data Stamp { id: Text, revision: Int }

pub fn Game.is_open(self) -> Bool { @stage is :challenged | :playing }

pub fn Game.closed_by(self) -> Text? {
  match @stage {
    :confirmed(confirmation) => confirmation.by
    :called_off(by) => by
    :challenged | :playing => none
  }
}

pub fn Game.side_of(self, player_id: Str) -> Side? {
  claim if result is some(side) {
    @players.get(side) == player_id
  } else {
    @players.home != player_id and @players.away != player_id
  }

  if @players.home == player_id { return :home }
  if @players.away == player_id { return :away }
  none
}

pub fn Game.move_to(edit self, take stage: Stage) {
  @revise()
  @stage = stage
}

pub fn Game.throw(edit self, total: Total, double: Double? = none) {
  @revise()

  // allow(slow-guard): a leg has a few dozen turns.
  @leg.throw(total, double)
}

pub fn Game.take_back(edit self) {
  @revise()
  @taken_back = @leg.turns.last()
  @leg.take_back()
}

fn Game.revise(edit self) {
  @revision += 1
  @taken_back = none
  @wants_to_stop = none
}
