// What the rules about people in rules.stet mean.
part of state

fn is_by_landlord(tx: Tx) -> Bool { tx.role >= Role.landlord.rank() }

fn is_serving_landlord(tx: Tx, id: Str) -> Bool {
  tx.members.get(id) is some(member) and member.role >= Role.landlord.rank() and not member.disabled
}

fn changes_only_own_name(before: State, after: State, tx: Tx) -> Bool {
  after.players.all_changes(before.players, (id, was, now) => {
    id == tx.user_id and now?.is_regular == (was?.is_regular else false)
  })
}

fn new_names_are_free(before: State, after: State) -> Bool {
  after.players.all_new_values(
    before.players,
    player => player.name,
    name => {
      after.players.count_by(it => it.name, names.key_of(name)) <= 1
    },
  )
}
