// What an offer's screen has once it has become a sale.
import locale
import widgets/toasts
import ../../share/money { dollars }
import ../../share/names { Names, isolated }
import ../../src/cancelling
import ../../src/ledger { NamedEntry }
import ../../src/paying
import ../../src/people
import ../../src/tally { Tally }
import ./layout { Field }
import ./offer_parts { MoneyField, Quote }
import ./payment_table { PaymentTable }
import ./reason_dialog { ReasonDialog }
import ./with_names { WithNames }

// Where a coordinator records the buyer's payments, or cancels the sale.
pub view SoldCard(tally: Tally) {
  live address = Server.people.buyer_email(tally.id)
  live paid = Server.ledger.paid_by_buyer(tally.id)
  var is_cancelling = false

  <div class="card stack">
    <h2>"Sold"</h2>
    if @address is some(address) {
      <p class="prose">
        "To arrange payment and delivery, write to {tally.buyer} at "
        <a href="mailto:{address}">{address}</a>"."
      </p>
    }
    if @paid is some(paid) {
      if paid == tally.amount {
        <p class="alert success">"{tally.buyer} has paid the whole {dollars(paid)}."</p>
      } else {
        <p class="alert">
          "{tally.buyer} has paid {dollars(paid)}, and still owes {dollars(tally.amount - paid)}."
        </p>
        <PaymentForm offer_id={tally.id}/>
      }
      <hr/>
      <div>
        <button disabled={paid > 0} on.click={@is_cancelling = true}>"Cancel the sale…"</button>
      </div>
      if paid > 0 {
        <small class="muted">"To cancel it, void its payments first."</small>
      }
    }
  </div>
  if @is_cancelling {
    <ReasonDialog
      question="Cancel the sale of {tally.quilt.description.title} to {tally.buyer}?"
      detail="The quilt will go back on the board at {dollars(tally.quilt.price)}. This can't be undone. Its makers can read the reason, and the buyer can't."
      accept="Cancel the sale"
      on.accept={await Server.cancelling.cancel_sale(tally.id, value)}
      on.close={@is_cancelling = false}
    />
  }
}

view PaymentForm(offer_id: Str) {
  <form
    on.submit={
      _ = await Server.paying.from_buyer(offer_id, form)
      form.reset()
      toasts.show("The payment has been recorded.", kind: :success)
    }
  >
    <MoneyField label="Amount received" name="amount"/>
    <Field label="A note for the coordinators, if you like" name="note" autocomplete="off"/>
    <button class="primary">"Record the payment"</button>
  </form>
}

pub view CancelledCard(entry: NamedEntry, names: Names) {
  live name = names.shown(entry.by, entry.name)

  <div class="card stack">
    <h2>"This sale was cancelled"</h2>
    <Quote words={entry.words} by="{isolated(@name)}, {locale.date_time(entry.at)}"/>
  </div>
}

// For a coordinator.
pub view SalePayments(offer_id: Str) {
  live payments = Server.ledger.of_sale(offer_id)

  <WithNames among={:everyone} is_coordinator={true}>
    view content(names) {
      if @payments is some(payments) and not payments.is_empty() {
        <div class="card stack sale-payments">
          <h2>"Payments for this sale"</h2>
          <PaymentTable payments={payments} names={names} is_coordinator={true}/>
        </div>
      }
    }
  </WithNames>
}
