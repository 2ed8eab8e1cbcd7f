// Where a player enters a turn's total, and the double that it ended on.
import calls { Seen }
import icons { Icon }
import ../../share/darts { Total }
import ../../share/doubles { Answer, bust_of, Double, doubles_to_offer }
import ../../src/game { Stamp }
import ../../src/games { Score }
import ../../src/moves

const usual_totals = [26, 41, 45, 60, 85, 100]

pub view Keypad(seen: Seen<Stamp>, score: Score) {
  var typed = ""

  // Nothing is sent until it has its answer, since the two are one turn.
  var unanswered: Total? = none

  fn enter() {
    total = read_total(@typed)
    if offered(score, total).is_empty() {
      await Server.moves.throw(seen, total)
    } else {
      @unanswered = total
    }
  }

  if @unanswered is some(total) {
    <DoublePicker
      total={total}
      doubles={offered(score, total)}
      on.answer={await Server.moves.throw(seen, total, value)}
      on.back={@unanswered = none}
    />
  } else {
    <TotalForm typed={edit @typed} score={score} on.enter={await enter()}/>
  }
}

fn offered(score: Score, total: Total) -> List<Double> {
  doubles_to_offer(score.left, total, score.needs_double)
}

view TotalForm(edit typed: Text, score: Score, on.enter) {
  fn add_digit(digit: Int) {
    if @typed.size < 3 { @typed += "{digit}" }
  }

  <form on.submit={await on.enter()}>
    <div class="display">
      // The keys below take the place of a phone's own keyboard, which would cover the scores.
      <input
        aria-label="Total for this turn"
        placeholder="Total"
        inputmode="none"
        autocomplete="off"
        autofocus
        data-never-store=""
        value={edit @typed}
      />
      <output>{outcome(@typed, score)}</output>
    </div>
    <div class="usual">
      for total in usual_totals { <Key on.click={@typed = "{total}"}>{total}</Key> }
    </div>
    <div class="keys">
      for digit in 1..=9 { <Key on.click={add_digit(digit)}>{digit}</Key> }
      <Key aria-label="Clear" on.click={@typed = ""}><Icon name={icons.eraser}/></Key>
      <Key on.click={add_digit(0)}>"0"</Key>
      <button class="primary">"Enter"</button>
    </div>
  </form>
}

// A press leaves the focus in the field, so that a keyboard's Enter still sends the turn.
view Key(children: view(), ...button) {
  <button type="button" on.mousedown.prevent={} ...>children()</button>
}

// This is a form so that it takes no other press while an answer is on its way.
view DoublePicker(total: Total, doubles: List<Double>, on.answer: Answer, on.back) {
  var chosen = Answer.no_double

  <form on.submit={await on.answer(@chosen)}>
    // The question takes the focus, so that a second press of Enter doesn't pick a double.
    <p class="question" tabindex="-1" autofocus>"Which double finished the {total}?"</p>
    <div class="doubles">
      for double in doubles key double.points() {
        <button class="hit" on.click={@chosen = :hit(double)}>{double.label()}</button>
      }
      <button class="no-double" on.click={@chosen = :no_double}>"No double"</button>
      <button class="back" type="button" on.click={on.back()}>"Change total"</button>
    </div>
  </form>
}

fn read_total(typed: Str) -> Total {
  number =
    typed.trim().to_int() else fail calls.invalid("Enter the turn's total, or 0 for no score.")
  Total.of(number) else fail calls.invalid("Three darts can't score {number}.")
}

// What entering this would do, so that a slip of the thumb shows before it's sent.
fn outcome(typed: Str, score: Score) -> Text {
  total = read_total(typed) catch _ { return "" }
  left = score.left
  if not offered(score, total).is_empty() { return "Wins on a double" }
  if bust_of(left, total, score.needs_double, has_hit_double: false) is not none {
    return "Bust, stays on {left}"
  }

  if total == left { "Game shot!" } else { "Leaves {left - total}" }
}
