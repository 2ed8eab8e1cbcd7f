// Where the landlord opens a season, sets its limits and its finish, and ends it.
import editing { Draft }
import router
import widgets/dialog
import widgets/toasts
import ../../src/handicap { Finish }
import ../../src/seasons { Plan, Terms }
import ./layout { Field, Shell }

view LandlordScreen() at "/landlord" in Shell {
  live plan = await Server.seasons.plan()

  <title>"Run the season"</title>
  <main class="flow narrow">
    if @plan.running is some(number) {
      <h1>"Run the season"</h1>
      <TermsEditor number={number} plan={@plan}/>
      <EndSeason number={number} name={@plan.terms.name}/>
    } else {
      <h1>"Open a season"</h1>
      <NewSeasonForm plan={@plan}/>
    }
  </main>
}

view NewSeasonForm(plan: Plan) {
  var draft = Draft<Terms>.blank().preset((edit terms) => terms.set(plan.terms))

  <form class="card" edits={edit @draft} key={1} on.submit={open_season(form)}>
    <TermsFields terms={edit @draft} plan={plan}/>
    <button class="primary">"Open the season"</button>
  </form>
}

// This is outside the form's view, which has gone by the time that the season is open.
action open_season(terms: Terms) {
  skip if running

  await Server.seasons.open(terms)
  router.push("/")
}

view TermsEditor(number: Int, plan: Plan) {
  var draft = Draft.of(plan.terms)

  <form
    class="card"
    edits={edit @draft}
    key={number}
    on.submit={
      await Server.seasons.change(number, form)
      toasts.show(
        "Saved. The next game to be confirmed goes by these limits, and the next challenge by this finish.",
        kind: :success,
      )
    }
  >
    <TermsFields terms={edit @draft} plan={plan}/>
    <button class="primary">"Save"</button>
  </form>
}

view TermsFields(edit terms: Draft<Terms>, plan: Plan) {
  // The first challenge fixes these two. One that's been typed in stays open, so that the landlord
  // can put it back.
  live is_opening_fixed =
    plan.has_games and @terms.limits.opening.value() == plan.terms.limits.opening
  live is_carrying_fixed =
    plan.has_games and @terms.limits.carries_starts.value() == plan.terms.limits.carries_starts

  <Field label="Season's name" value={edit @terms.name} required/>
  <div class="side-by-side">
    <NumberField label="Shortest start" value={edit @terms.limits.shortest}/>
    <NumberField
      label="Opening start"
      value={edit @terms.limits.opening}
      disabled={@is_opening_fixed}
    />
    <NumberField label="Longest start" value={edit @terms.limits.longest}/>
  </div>
  <div class="side-by-side">
    <NumberField label="A win adds" value={edit @terms.limits.win_step}/>
    <NumberField label="A loss takes off" value={edit @terms.limits.loss_step}/>
  </div>
  if not plan.is_first {
    <label>
      <input
        type="checkbox"
        checked={edit @terms.limits.carries_starts}
        disabled={@is_carrying_fixed}
      />
      "Carry starts over"
    </label>
  }
  <p class="muted">
    if @terms.limits.carries_starts.value() == true {
      if plan.source_name is some(source) {
        "Whoever played in {source} begins on the start that they ended it on, and the rest on the opening start. "
      } else {
        "There are no starts to carry into this season, so everyone begins on the opening start. "
      }
      "The opening start and this choice are fixed once the first challenge is made."
    } else {
      "Everyone begins on the opening start, which is fixed once the first challenge is made."
    }
  </p>
  <FinishFields finish={edit @terms.limits.finish}/>
}

view FinishFields(edit finish: Draft<Finish>) {
  <div>
    <label>
      "Finish"
      <select value={edit @finish}>
        <option value="any_dart">"Any dart"</option>
        <option value="double_for_all">"A double for everyone"</option>
        <option value="double_from">"A double from a given start upward"</option>
      </select>
    </label>
  </div>
  if @finish.double_from.is_on() {
    <NumberField label="Shortest start that needs a double" value={edit @finish.double_from}/>
  }
  <p class="muted">"A game keeps the finish that applied when its challenge was made."</p>
}

view NumberField(label: Str, ...Field) {<Field label={label} inputmode="numeric" required .../>}

view EndSeason(number: Int, name: Str) {
  <div class="card stack">
    <h2>"Call time"</h2>
    <p class="muted">
      "Of those who have played, whoever has the longest start when the season ends is its champion."
    </p>
    <button on.click={end_season(number, name)}>"End the season"</button>
  </div>
}

action end_season(number: Int, name: Text) {
  skip if running

  detail = "Its champion is crowned, and it can't be reopened."
  if await dialog.confirm("End {name}?", detail: detail, accept: "End it", is_destructive: true) {
    await Server.seasons.end(number)
    router.push("/")
  }
}
