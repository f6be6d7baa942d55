// The first screen: what's on the desk.
import ../../src/board
import ./layout { Shell }

view DeskScreen() at "/" in Shell {
  live board = await Server.board.current()

  <h1>"The desk"</h1>
  <ul class="list">
    for card in @board?.cards else [] { <li>{card.details.title}</li> }
  </ul>
}
