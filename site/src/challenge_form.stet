// Where a regular picks an opponent.
import router
import ../../share/sides { Side }
import ../../src/board { Regular }
import ../../src/moves

pub view ChallengeForm(own_start: Int, others: List<Regular>) {
  <form class="card" key={1} data-never-store="" on.submit={challenge(form)}>
    <hgroup>
      <h2>"Fancy a game?"</h2>
      <p>"You start on {own_start}."</p>
    </hgroup>
    if others.is_empty() {
      <p class="empty">"There's nobody to play until the landlord lets someone else in."</p>
    } else {
      <OpponentField others={others}/>
      <fieldset>
        <legend>"Who throws first?"</legend>
        <div class="row" style.gap="1.5rem">
          <label><input type="radio" name="first" value="home" checked/> "I do"</label>
          <label><input type="radio" name="first" value="away"/> "They do"</label>
        </div>
      </fieldset>
      <button class="primary">"Challenge"</button>
    }
  </form>
}

view OpponentField(others: List<Regular>) {
  <div>
    <label>
      "Opponent"
      <select name="opponent_id" required>
        <option value="">"Choose a regular"</option>
        for other in others {
          start = other.start else continue
          <option value={other.id} disabled={other.is_in_game}>
            if other.is_in_game { "{other.name} (in a game)" } else { "{other.name} ({start})" }
          </option>
        }
      </select>
    </label>
  </div>
}

// This is outside the form's view, which has gone by the time that the challenge is saved.
pub action challenge(opponent_id: Text, first: Side) {
  skip if running

  id = await Server.moves.challenge(opponent_id, first)
  router.push("/games/{id}")
}
