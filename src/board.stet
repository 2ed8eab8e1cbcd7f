// What's on the pub's board.
import server/backend { User }
import ./state { as_regular, State }

export query regulars(user: User, db: State) -> List<Text> {
  db.regulars(as_regular(user)).map(((_, player)) => Text(player.name)).sorted()
}
