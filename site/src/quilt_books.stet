// What a quilt's screen has for its makers and the coordinators.
import avatar { Avatar }
import icons { Icon }
import widgets/dialog
import ../../share/money { dollars }
import ../../src/board { BoardQuilt }
import ../../src/books { QuiltBooks }
import ../../src/deciding
import ./offer_parts { StageBadge }

pub view CoordinatorButtons(quilt: BoardQuilt) {
  live title = quilt.description.title

  <div class="row">
    <a class="button" href="/quilts/{quilt.id}/edit"><Icon name={icons.pencil}/>"Edit"</a>
    match quilt.availability {
      :for_sale | :waiting => <button
        on.click={
          detail = "Any open offers on it will close, and won't reopen if you put it back."
          if await dialog.confirm(
            "Take {@title} off the board?",
            detail: detail,
            accept: "Take it down",
          ) {
            await Server.deciding.take_down(quilt.id)
          }
        }
      >
        "Take down"
      </button>
      :taken_down => <button on.click={await Server.deciding.put_back(quilt.id)}>
        "Put back on the board"
      </button>
      :sold => {}
    }
  </div>
}

pub view OffersCard(inside: QuiltBooks) {
  if not inside.offers.is_empty() {
    <div class="card stack">
      <h2>"Offers"</h2>
      <ul class="list quilt-offers">
        for tally in inside.offers {
          <li>
            <div><a href="/offers/{tally.id}">"{dollars(tally.amount)} from {tally.buyer}"</a></div>
            <StageBadge tally={tally}/>
          </li>
        }
      </ul>
    </div>
  }
}

pub view SharesCard(inside: QuiltBooks) {
  <div class="card stack">
    <div class="row">
      <h2>"Shares"</h2>
      <small class="muted end with-icon"><Icon name={icons.eye_off}/>"Hidden from buyers"</small>
    </div>
    <ul class="list shares">
      for share in inside.shares {
        <li>
          <Avatar name={share.name}/>
          <div>{share.name}<small>{share.work}</small></div>
          <strong class="number">{dollars(share.amount)}</strong>
        </li>
      }
    </ul>
  </div>
}
