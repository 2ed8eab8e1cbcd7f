// Where a player enters a turn's total.
import calls { Seen }
import icons { Icon }
import ../../share/darts { Total }
import ../../src/game { Stamp }
import ../../src/moves

const usual_totals = [26, 41, 45, 60, 85, 100]

pub view Keypad(seen: Seen<Stamp>, left: Int) {
  var typed = ""

  fn add_digit(digit: Int) {
    if @typed.size < 3 { @typed += "{digit}" }
  }

  <form on.submit={await Server.moves.throw(seen, read_total(@typed))}>
    <div class="display">
      // The keys below take the place of a phone's own keyboard, which would cover the scores.
      <input
        aria-label="Total for this turn"
        placeholder="Total"
        inputmode="none"
        autocomplete="off"
        autofocus
        data-never-store=""
        value={edit @typed}
      />
      <output>{outcome(@typed, left)}</output>
    </div>
    <div class="usual">
      for total in usual_totals { <Key on.click={@typed = "{total}"}>{total}</Key> }
    </div>
    <div class="keys">
      for digit in 1..=9 { <Key on.click={add_digit(digit)}>{digit}</Key> }
      <Key aria-label="Clear" on.click={@typed = ""}><Icon name={icons.eraser}/></Key>
      <Key on.click={add_digit(0)}>"0"</Key>
      <button class="primary">"Enter"</button>
    </div>
  </form>
}

// A press leaves the focus in the field, so that a keyboard's Enter still sends the turn.
view Key(children: view(), ...button) {
  <button type="button" on.mousedown.prevent={} ...>children()</button>
}

fn read_total(typed: Str) -> Total {
  number =
    typed.trim().to_int() else fail calls.invalid("Enter the turn's total, or 0 for no score.")
  Total.of(number) else fail calls.invalid("Three darts can't score {number}.")
}

// What entering this would do, so that a slip of the thumb shows before it's sent.
fn outcome(typed: Str, left: Int) -> Text {
  total = read_total(typed) catch _ { return "" }
  if total > left { return "Bust, stays on {left}" }
  if total == left { "Game shot!" } else { "Leaves {left - total}" }
}
