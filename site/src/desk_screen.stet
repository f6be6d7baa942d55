// The first screen: what's on the desk.
import ../../src/board
import ./layout { Layout }

view DeskScreen() at "/" in Layout {
  live board = await Server.board.current()

  <header>
    <h1>"The desk"</h1>
    <button on.click={Server.sign_out("/")}>"Sign out"</button>
  </header>
  <ul class="list">
    for card in @board.cards { <li>{card.details.title}</li> }
  </ul>
}
