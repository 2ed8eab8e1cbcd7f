// The first screen.
import ../../src/board
import ./layout { Shell }

view BoardScreen() at "/" in Shell {
  live regulars = await Server.board.regulars()

  <title>"The board"</title>
  <main class="flow">
    <h1>"The board"</h1>
    <ul class="list">
      for name in @regulars { <li>{name}</li> }
    </ul>
  </main>
}
