// What the server saves. access.stet says who may see it, and rules.stet how it may change.
part access, starts, carrying, saved_rows
part rules, people_rules, season_rules, game_rules, start_rules

import calls { Seen }
import error
import unicode
import server/backend { Staff, User }
import server/members
import server/saved_state { Tx }
import server/store
import ../share/sides { Pair, Side }
import ./game { Confirmation, Game, Stamp }
import ./handicap { Limits }
import ./names
import ./referee { Action, Asker }
import ./roles { Role }
import ./scoring { Start, Turn }

// A form shows the message that follows each `where`.
pub type UserName = Text
  where not unicode.trim(it).is_empty() and it.char_count() <= 30,
    "Enter a name of up to 30 characters."

// Everyone with an account has one of these. A query can't read the accounts themselves, so
// `is_regular` repeats whether theirs has been let in and isn't barred.
pub data Player { name: UserName, is_regular: Bool = false }

data PlayerIndexes { name: store.Index<Text> }

PlayerIndexes is store.Indexes<Text, Player> {
  fn add_keys(edit self, _id: Text, player: Player) {
    // A rule keeps names apart. With `add_unique`, two that are already saved would stop a start.
    @name.add(names.key_of(player.name))
  }
}

data Invitation { sender_id: Text }

pub type SeasonName = Text
  where not unicode.trim(it).is_empty() and it.char_count() <= 40,
    "Enter a name of up to 40 characters."

pub data Season {
  name: SeasonName,
  limits: Limits,
  opened: Moment,
  ended: Moment? = none,
  carries_from: Int? = none,  // carrying.stet chooses this and reads it.
}

data GameIndexes {
  season: store.Index<Int>,
  open_in_season: store.Index<Int>,
  open_for_player: store.Index<Text>,
}

GameIndexes is store.Indexes<Text, Game> {
  fn add_keys(edit self, _id: Text, game: Game) {
    @season.add(game.season)
    if not game.is_open() { return }
    @open_in_season.add(game.season)
    @open_for_player.add(game.players.home)
    @open_for_player.add(game.players.away)
  }
}

// A player's start in a season, and the game that last moved it.
data MovedStart { start: Start, game_id: Text }

// The tables are private, so other modules can only read them through access.stet, starts.stet and
// carrying.stet.
pub type State {
  // By account id.
  players: store.Table<Text, Player, store.InMemory, PlayerIndexes> = store.Table(),

  // Who last sent each unused invitation, by the id of the account that it's for. Those that were
  // sent before this was kept have no row.
  invitations: store.Table<Text, Invitation> = store.Table(),

  // By number, from 1.
  seasons: store.Table<Int, Season> = store.Table(),

  // By id, which sorts them in the order that they began.
  games: store.Table<Text, Game, store.InMemory, GameIndexes> = store.Table(),

  // By season and player. Someone with no confirmed game has no row, and is on their `first_start`.
  // So a start that's carried over has none either, and can't lead a season.
  starts: store.Table<(Int, Text), MovedStart> = store.Table(),
}

pub State is store.Tables

pub const database = saved_state.Database<State>.new()

// Users sign in with an email address that they've shown is theirs. Their session is in a cookie.
pub const store_options: saved_state.Options = saved_state.Options {
  members: members.Options {
    token_transport: :cookie,
    names: :confirmed_emails,
    top_role: Role.landlord.rank(),  // A landlord who leaves can be removed by another.
  },
}

// ## Changing rows

pub const name_is_taken: error.Sentence = "Someone here already goes by that name. Try a nickname."

pub fn State.set_name(edit self, id: Str, name: UserName) {
  names.check_readable(name)
  if @is_taken(name, id) { fail calls.invalid("{name_is_taken}", field: "name") }

  @players.put(id, Player { name, is_regular: @players.get(id)?.is_regular else false })
}

// An earlier landlord may still go by the plain title, so this numbers it until it's free.
pub fn State.add_landlord(edit self, id: Str) {
  var name: UserName = "Landlord", number = 1
  while @is_taken(name, id) {
    number += 1
    name = "Landlord {number}"
  }

  @players.put(id, Player { name, is_regular: true })
}

// Whether anyone but this player goes by the name.
fn State.is_taken(self, name: Str, id: Str) -> Bool {
  claim result != @is_free_for(id, name)

  key = names.key_of(name)
  is_own = @players.get(id) is some(player) and names.key_of(player.name) == key
  @players.count_by(it => it.name, key) > if is_own { 1 } else { 0 }
}

pub fn State.set_regular(edit self, id: Str, is_regular: Bool) {
  _ = @players.update(id, player => { player.is_regular = is_regular })
}

pub fn State.remove_player(edit self, id: Str) { @players.remove(id) }

pub fn State.put_invitation(edit self, id: Str, sender: Staff) {
  @invitations.put(id, Invitation { sender_id: sender.id })
}

pub fn State.remove_invitation(edit self, id: Str) { @invitations.remove(id) }

pub fn State.add_season(edit self, take season: Season) {
  @seasons.insert(@seasons.size() + 1, season)
}

pub fn State.put_season(edit self, number: Int, take season: Season) {
  @seasons.put(number, season)
}

pub fn State.add_game(edit self, id: Str, take game: Game) { @games.insert(id, game) }
pub fn State.put_game(edit self, id: Str, take game: Game) { @games.put(id, game) }
