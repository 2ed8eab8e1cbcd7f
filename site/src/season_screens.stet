// The honors board, and each season's table and results.
import locale
import widgets/tabs
import ../../src/games
import ../../src/standings { Heading }
import ./history_chart { HistoryChart }
import ./layout { Shell }
import ./season_header { dates, SeasonHeader }
import ./season_tables { LeagueTable, ResultsTable }

view HonorsScreen() at "/seasons" in Shell {
  live seasons = await Server.standings.honors()

  <title>"Champions"</title>
  <main class="flow narrow">
    <div class="honors">
      <h1>"Champions"</h1>
      if @seasons.is_empty() { <p>"The first champion's name will go here."</p> }
      for season in @seasons { <Honor season={season}/> }
    </div>
    if not @seasons.is_empty() {
      <p class="muted">"Pick a season for its table and results."</p>
    }
  </main>
}

view Honor(season: Heading) {
  <a href="/seasons/{season.number}">
    <span>"{season.name} "</span>
    <b>
      match (season.ended, season.lead) {
        (none, _) => "Still to be won"
        (_, none) => "No games were played"
        (_, some(lead)) => "{locale.list(lead.names)}, {lead.start}"
      }
    </b>
    <small>" {dates(season)}"</small>
  </a>
}

table Part | label: Str {
  league   | "Table"
  results  | "Results"
}

view SeasonScreen(number: Int, edit show: Part = :league) at "/seasons/{number}" in Shell {
  live season = await Server.standings.of_season(number)
  live results = await Server.games.results(number)

  <title>{@season.season.name}</title>
  <main class="flow">
    <SeasonHeader standings={@season}/>
    <tabs.Tabs
      id="parts"
      aria-label="Season"
      items={Part.all}
      selected={@show}
      on.select={@show = value}
    >
      view label(part) { {part.label} }
    </tabs.Tabs>
    <tabs.Panel id="parts" class="stack">
      if @show is :league {
        <div class="card"><LeagueTable players={@season.players}/></div>
        <HistoryChart standings={@season}/>
      } else {
        <div class="card"><ResultsTable results={@results}/></div>
      }
    </tabs.Panel>
  </main>
}
