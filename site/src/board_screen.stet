// The first screen, which shows every quilt.
import icons { Icon }
import ../../src/account
import ../../share/money { dollars }
import ../../src/board { BoardQuilt }
import ./layout { Shell }
import ./quilt_parts { AvailabilityBadge, Picture, pattern_and_size }

view BoardScreen() at "/" in Shell {
  live quilts = await Server.board.list()
  live me = await Server.account.me()
  live for_sale = @quilts.filter(quilt => quilt.availability is :for_sale)

  <header>
    <hgroup>
      <h1>"Quilts for sale"</h1>
      <p>
        "Pieced, quilted and bound by the collective. If a price is out of reach, make an offer."
      </p>
    </hgroup>
    if @me?.role is some(:coordinator) {
      <a class="button primary" href="/new-quilt"><Icon name={icons.plus}/>"List a quilt"</a>
    }
  </header>
  if @for_sale.is_empty() {
    <p class="empty">"There are no quilts for sale just now."</p>
  } else {
    <Gallery quilts={@for_sale}/>
  }
  <Shelf
    title="Waiting for their makers"
    quilts={@quilts.filter(quilt => quilt.availability is :waiting)}
  />
  <Shelf title="Taken down" quilts={@quilts.filter(quilt => quilt.availability is :taken_down)}/>
  <Shelf title="Gone to new homes" quilts={@quilts.filter(quilt => quilt.availability is :sold)}/>
}

view Shelf(title: Str, quilts: List<BoardQuilt>) {
  if not quilts.is_empty() {
    <section class="shelf">
      <h2>{title}</h2>
      <Gallery quilts={quilts}/>
    </section>
  }
}

view Gallery(quilts: List<BoardQuilt>) {
  <ul class="gallery">
    for quilt in quilts {
      <li>
        <a href="/quilts/{quilt.id}" aria-label={quilt.description.title}>
          <Picture quilt={quilt}/>
          <div class="caption">
            <h3>{quilt.description.title}</h3>
            if quilt.availability is :for_sale {
              <strong>{dollars(quilt.price)}</strong>
            }
            <AvailabilityBadge availability={quilt.availability}/>
            <small class="muted">{pattern_and_size(quilt.description)}</small>
          </div>
        </a>
      </li>
    }
  </ul>
}
