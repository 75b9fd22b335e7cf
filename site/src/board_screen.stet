// The first screen, which shows every quilt.
import locale
import ../../src/board
import ./layout { Shell }

view BoardScreen() at "/" in Shell {
  live quilts = await Server.board.list()

  <h1>"Quilts for sale"</h1>
  if @quilts.is_empty() {
    <p class="empty">"There are no quilts for sale just now."</p>
  }
  <ul class="list">
    for quilt in @quilts {
      <li>"{quilt.description.title}, {locale.money(quilt.price, "USD")}"</li>
    }
  </ul>
}
