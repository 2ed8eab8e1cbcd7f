// The rules that every change has to follow, whichever mutation makes it. A change that breaks one
// saves nothing, and `stet prove` shows that no mutation can.
part of state

pub State is saved_state.Stored {
  keeps_members = true
  keeps_jobs = true
  staff_role = Role.landlord.rank()

  fn rules(before: State, after: State, edit tx: Tx) {
    State { players } = after
    is_landlord = tx.role >= Role.landlord.rank()

    only_own_name = players.all_changes(before.players, (id, was, now) => {
      id == tx.user_id and now?.is_regular == (was?.is_regular else false)
    })

    kept_players = tx.keeps_rule(
      "only the landlord lets people in, or changes someone else's name",
      is_landlord or only_own_name,
    )
    proved require kept_players
  }
}
