// Proves that the board's queries tell a newcomer nothing. Nothing calls this code.
import calls { CallError }
import error
import server/backend { User }
import ./board
import ./games
import ./roles { Role }
import ./seasons
import ./standings
import ./state { State }

// Every query that takes a User, apart from `account.me`. Add a case for each new one.
pub type Query =
  | regulars
  | open_games
  | details(id: Text)
  | results(season: Int)
  | plan
  | latest
  | of_season(number: Int)
  | honors

type Outcome = answered | refused(CallError) | failed(error.Error)

fn outcome_of(query: Query, user: User, db: State) -> Outcome {
  {
    match query {
      :regulars => _ = board.regulars(user, db)
      :open_games => _ = board.open_games(user, db)
      :details(id) => _ = games.details(user, db, id)
      :results(season) => _ = games.results(user, db, season)
      :plan => _ = seasons.plan(user, db)
      :latest => _ = standings.latest(user, db)
      :of_season(number) => _ = standings.of_season(user, db, number)
      :honors => _ = standings.honors(user, db)
    }
  } catch failure {
    return match failure {
      CallError(refusal) => :refused(refusal)
      error.Error(fault) => :failed(fault)
    }
  }

  :answered
}

// They're refused, and in the same words whatever has been saved.
pub fn a_newcomer_learns_nothing(
  query: Query,
  user: User,
  db: State,
  other_db: State,
) -> ProofOnly<Bool> fails nothing {
  claim result

  if user.role != Role.newcomer.rank() { return proof_only(true) }
  (outcome, other) = (outcome_of(query, user, db), outcome_of(query, user, other_db))
  proof_only(outcome is :refused(_) and identical(outcome, other))
}
