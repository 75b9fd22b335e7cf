// What a buyer sees: the form for an offer, and how their offers stand.
import locale
import widgets/dialog
import ../../share/money { dollars }
import ../../src/board { BoardQuilt }
import ../../src/buying { OwnOffer }
import ./layout { Shell }
import ./offer_parts { MoneyField, Quote, StatusBadge }
import ./quilt_parts { Picture }
import ./receipt_screen { ReceiptLink }

view MyOffersScreen() at "/my-offers" in Shell {
  live offers = await Server.buying.mine()

  <title>"My offers"</title>
  <header><h1>"My offers"</h1></header>
  if @offers.is_empty() {
    <p class="empty">
      "You haven't made an offer yet. "<a href="/">"Find a quilt on the board."</a>
    </p>
  }
  <ul class="stack plain-list readable">
    for own in @offers {
      <li class="card with-thumbnail">
        <Picture quilt={own.quilt}/>
        <div class="stack">
          <h2><a href="/quilts/{own.quilt.id}">{own.quilt.description.title}</a></h2>
          <OwnOfferDetails own={own}/>
        </div>
      </li>
    }
  </ul>
}

// Goes on a quilt's screen, and has the buyer's latest offer on it.
pub view BuyerPanel(quilt: BoardQuilt) {
  live offers = Server.buying.mine()

  if @offers is some(offers) {
    latest = offers.first_where(own => own.quilt.id == quilt.id)
    if latest is some(own) {
      <div class="card stack"><OwnOfferDetails own={own} key={own.id}/></div>
    }
    if quilt.availability is :for_sale and latest?.status is not some(:open) {
      <OfferForm quilt={quilt}/>
    }
  }
}

view OfferForm(quilt: BoardQuilt) {
  <form
    class="card full-width"
    on.submit={
      _ = await Server.buying.make_offer(quilt.id, form)
      form.reset()
    }
  >
    <hgroup>
      <h2>"Make an offer"</h2>
      <p>
        "Offer the asking price, or less. It stands for seven days, and you can withdraw it until it's accepted."
      </p>
    </hgroup>
    <MoneyField label="Your offer" name="amount"/>
    <div>
      <label>"A note for the makers, if you like" <textarea name="note" rows="2"></textarea></label>
    </div>
    <button class="primary">"Send offer"</button>
  </form>
}

view OwnOfferDetails(own: OwnOffer) {
  <div class="row own-offer">
    <strong>"You offered {dollars(own.amount)}"</strong>
    <StatusBadge status={own.status}/>
    <small class="muted end">{locale.moment_date(own.made_at)}</small>
  </div>
  <Quote words={own.note} by="Your note"/>
  <Quote words={own.reply} by="The collective's reply"/>
  if own.status is :accepted and own.paid == own.amount {
    <p class="alert success">"It's yours!"</p>
    <dl class="stats">
      <div><dt>"You've paid"</dt><dd>{dollars(own.paid)}</dd></div>
      <div><dt>"Balance"</dt><dd>"Paid in full"</dd></div>
    </dl>
  } else if own.status is :accepted {
    <p class="alert success">
      "It's yours! The coordinator will email you about payment and delivery."
    </p>
    <dl class="stats">
      <div><dt>"You've paid"</dt><dd>{dollars(own.paid)}</dd></div>
      <div><dt>"You still owe"</dt><dd>{dollars(own.amount - own.paid)}</dd></div>
    </dl>
  }
  if own.status is :cancelled {
    <p class="alert">"This sale was cancelled, so you owe nothing for it."</p>
  }
  if own.status.became_sale() {
    <ReceiptLink offer_id={own.id} title={own.quilt.description.title}/>
  }
  if own.status is :open {
    <div class="row">
      <span class="muted">"It stands until {locale.date_time(own.lapses_at)}."</span>
      <button
        class="end"
        aria-label="Withdraw your offer on {own.quilt.description.title}"
        on.click={
          if await dialog.confirm(
            "Withdraw your offer of {dollars(own.amount)}?",
            accept: "Withdraw it",
            decline: "Keep it",
          ) {
            await Server.buying.withdraw(own.id)
          }
        }
      >
        "Withdraw"
      </button>
    </div>
  }
}
