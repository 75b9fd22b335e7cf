// What a quilt's screen has for its makers and the coordinators.
import icons { Icon }
import widgets/dialog
import ../../share/money { dollars }
import ../../src/board { BoardQuilt }
import ../../src/books { QuiltBooks }
import ../../src/listings
import ./offer_parts { StageBadge }
import ./share_list { ShareList }
import ./with_names { WithNames }

pub view CoordinatorButtons(quilt: BoardQuilt) {
  <div class="row">
    <a class="button" href="/quilts/{quilt.id}/edit"><Icon name={icons.pencil}/>"Edit"</a>
    match quilt.availability {
      :for_sale | :waiting => <button
        on.click={
          (question, detail) = taking_down(quilt)
          if await dialog.confirm(question, detail: detail, accept: "Take it down") {
            await Server.listings.take_down(quilt.id)
          }
        }
      >
        "Take down"
      </button>
      :taken_down => <button on.click={await Server.listings.put_back(quilt.id)}>
        "Put back on the board"
      </button>
      :sold => {}
    }
  </div>
}

// Returns the question to ask first, and its detail.
fn taking_down(quilt: BoardQuilt) -> (Text, Text) {
  title = quilt.description.title
  if quilt.availability is :waiting {
    (
      "Take {title} down?",
      "It will stay off the board until you put it back, even if they all agree.",
    )
  } else {
    (
      "Take {title} off the board?",
      "Any open offers on it will close, and won't reopen if you put it back.",
    )
  }
}

pub view OffersCard(inside: QuiltBooks) {
  if not inside.offers.is_empty() {
    <div class="card stack">
      <h2>"Offers"</h2>
      <ul class="list quilt-offers">
        for tally in inside.offers {
          <li>
            <div><a href="/offers/{tally.id}">"{dollars(tally.amount)} from {tally.buyer}"</a></div>
            <StageBadge tally={tally}/>
          </li>
        }
      </ul>
    </div>
  }
}

pub view SharesCard(quilt: BoardQuilt, inside: QuiltBooks, is_coordinator: Bool) {
  <div class="card stack">
    <div class="row">
      <h2>"Shares"</h2>
      <small class="muted end with-icon"><Icon name={icons.eye_off}/>"Hidden from buyers"</small>
    </div>
    <WithNames among={:makers} is_coordinator={is_coordinator}>
      view content(names) {
        <ShareList quilt={quilt} shares={inside.shares} names={names}/>
      }
    </WithNames>
  </div>
}
