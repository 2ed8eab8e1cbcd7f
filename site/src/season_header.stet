// A season's name and terms, and who leads it or won it.
import icons { Icon }
import locale
import ../../src/handicap { Finish }
import ../../src/standings { Heading, Standings }

pub view SeasonHeader(standings: Standings) {
  <header>
    <hgroup>
      <h1>{standings.season.name}</h1>
      <p>"{dates(standings.season)} · {standings.game_count.with_noun("game", "games")}"</p>
      <p class="finish">{describe(standings.limits.finish)}</p>
      if standings.carried_from is some(source) {
        <p>"Starts were carried over from {source}"</p>
      }
    </hgroup>
    if standings.season.lead is some(lead) {
      <p class="plaque">
        <Icon name={icons.trophy}/>
        <span>
          <small>
            "{honor(has_ended: standings.season.ended is not none, is_shared: lead.names.size > 1)} "
          </small>
          <b>{locale.list(lead.names)}</b>
          " on {lead.start}"
        </span>
      </p>
    }
  </header>
}

fn describe(finish: Finish) -> Text {
  match finish {
    :any_dart => "Finish on any dart"
    :double_for_all => "Finish on a double"
    :double_from(start) => "Finish on a double from a start of {start} upward"
  }
}

table honor(has_ended: Bool, is_shared: Bool) -> Str {
  false | false => "Leader"
  false | true  => "Joint leaders"
  true  | false => "Champion"
  true  | true  => "Joint champions"
}

pub fn dates(season: Heading) -> Text {
  opened = locale.moment_date(season.opened)
  if season.ended is some(ended) {
    "{opened} to {locale.moment_date(ended)}"
  } else {
    "Since {opened}"
  }
}
