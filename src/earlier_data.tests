// The server starts on data that earlier releases saved. Each journal came from a scene of its own.
import calls { Seen }
import test_tabs { css }
import server/scenarios { Checkpoint, TestClient, anonymous, kill, start, wait }
import ./account { signed_in }
import ./cancelling
import ./deciding { Answers }
import ./helpers { figures, rename, subjects }
import ./main { play_on }
import ./people { id_of }
import ./balances
import ./board
import ./books
import ./buying
import ./ledger
import ./offers
import ./paying
import ./sales
import ./receipts

with scenarios

fn play_on_earlier_data(saved: [u8], scene: fn()) {
  play_on([("data/state.0", saved)], () => {
    wait(48h)  // Every scene uses the same idempotency keys, so the saved ones have to expire.
    scene()
  })
}

fn offer_by(buyer: Str, cora: TestClient) -> Seen<Answers> {
  open = cora.send(Server.offers.open())
  tally = open.first_where(it => it.buyer == buyer) else panic("it's still open")
  Seen.of(Answers { offer_id: tally.id, volunteered: tally.lines.map(line => line.volunteered) })
}

// Commit c7397ac saved this, before makers were asked to agree. Cora listed `collective()`'s quilt,
// Dot offered $510, and Ann volunteered $90 for that. Then Pat offered $600 and was disabled, which
// left his offer open.
const journal_with_offers: [u8] = embed "earlier_offers.journal"

test "shares that were listed before makers were asked count as agreed" {
  play_on_earlier_data(journal_with_offers, () => {
    cora = signed_in("admin")
    [star] = anonymous().send(Server.board.list()) else panic("there's one quilt")
    expect star.availability is :for_sale and star.price == 600
    expect cora.send(Server.books.of_quilt(star.id))?.shares.map(it => it.is_agreed)
      == [true, true, true]
    expect signed_in("Ann").send(Server.books.waiting()).is_empty()
    expect Checkpoint {}.outgoing_calls("MAIL").is_empty()
    cora.send(Server.deciding.confirm(offer_by("Dot", cora)))
    expect cora.send(Server.sales.earnings()).map(it => it.final_share) == [210, 220, 80]
  })
}

test "an earlier offer can't be confirmed while its buyer is disabled" {
  play_on_earlier_data(journal_with_offers, () => {
    cora = signed_in("admin")
    confirming = Server.deciding.confirm(offer_by("Pat", cora))
    expect cora.send(confirming) fails e
      and e.message == "That buyer's account is disabled, so the quilt can't be sold to them."
    cora.send(Server.people.set_disabled(id_of(cora, "Pat"), false))
    cora.send(confirming)
  })
}

// Commit 6a01203 saved this, before payments were recorded. It has the sale that `sell_star` makes.
const journal_with_sale: [u8] = embed "earlier_sale.journal"

test "an earlier sale starts with no payments, mails nobody, and can be cancelled" {
  play_on_earlier_data(journal_with_sale, () => {
    cora = signed_in("admin")
    lines = cora.send(Server.sales.earnings())
    expect lines.map(it => it.final_share) == [270, 220, 20]
    expect lines.all(it => it.state is :awaiting_buyer)
    expect cora.send(Server.ledger.payments()).is_empty()
    expect cora.send(Server.balances.all()).owing.map(it => it.parts[0].amount) == [510]
    expect signed_in("Dot").send(Server.buying.mine()).map(it => it.amount - it.paid) == [510]
    expect Checkpoint {}.outgoing_calls("MAIL").is_empty()

    cora.send(Server.cancelling.cancel_sale(lines[0].offer_id, "Never paid"))
    [star] = anonymous().send(Server.board.list()) else panic("there's one quilt")
    expect star.availability is :for_sale and star.price == 600
  })
}

// Commit 6943d3b saved this, before payments had numbers. It has that sale, and Gil's purchase of
// Little Log Cabin for $100. Dot paid $200, which was voided, Gil paid $25, Dot paid $510, and then
// Ann was paid her $270.
const journal_with_payments: [u8] = embed "earlier_payments.journal"

test "earlier payments are numbered in the order that they were recorded, and nobody is mailed" {
  play_on_earlier_data(journal_with_payments, () => {
    (cora, gil) = (signed_in("admin"), signed_in("Gil"))
    [cabin] = gil.send(Server.buying.mine()) else panic("he bought one quilt")
    _ = cora.send(Server.paying.from_buyer(cabin.id, 75))
    listed = cora.send(Server.ledger.payments()).reversed()
    expect listed.map(it => it.amount) == [200, 25, 510, 270, 75]
    expect listed.map(it => it.number) == [some(1), some(2), some(3), none, some(4)]
    expect figures(gil, cabin.id) == ["2: 25.00", "4: 75.00", "paid 100.00", "owed 0.00"]
    expect figures(signed_in("Dot"), listed[0].parts[0].offer_id)
      == ["1: 200.00 void", "3: 510.00", "paid 510.00", "owed 0.00"]
    wait(1m)
    expect Checkpoint {}.outgoing_calls("MAIL").is_empty()
  })
}

test "an earlier sale's receipt goes on using today's name" {
  play_on_earlier_data(journal_with_payments, () => {
    dot = signed_in("Dot")
    [star] = dot.send(Server.buying.mine()) else panic("she bought one quilt")
    rename(dot, "Someone Else")
    shown = dot.send(Server.receipts.one(star.id))
    expect (shown.title, shown.buyer) == ("Evening Star", "Someone Else")
  })
}

// Commit 1a26b07 saved this while the relay was down. Cora had cancelled that sale, taken Cy off
// Log Cabin and paid Ann for Geese. Then she sold the quilt to Dot again, put Cy back and voided
// that payment.
const journal_with_mail: [u8] = embed "earlier_mail.journal"

test "mail that an earlier release left held up arrives in order, and once" {
  play_on_earlier_data(journal_with_mail, () => {
    kill()
    start([])
    wait(1h)
    (cancelled, sold) = ("The sale of Evening Star was cancelled", "Evening Star has sold")
    expect subjects("dot", Checkpoint {})
      == ["Your purchase of Evening Star was cancelled", "Your offer on Evening Star"]
    expect subjects("ann", Checkpoint {})
      == [cancelled, "A payment to you was recorded", sold, "A payment to you was voided"]
    expect subjects("cy", Checkpoint {}) == [
      cancelled,
      "You no longer have a share of Log Cabin",
      sold,
      "Please agree to your share of Log Cabin",
    ]
  })
}

// Commit 1a26b07 saved this too. Dot has a right-to-left override after her name, and has offered
// $510. Ann has volunteered $40, and Cy $80.
const journal_with_override: [u8] = embed "earlier_name.journal"

test "a name that was saved with an override turns nothing backward" with test_tabs {
  play_on_earlier_data(journal_with_override, () => {
    cora = signed_in("admin")
    office = cora.open_tab("/offers/{cora.send(Server.offers.open())[0].id}")
    expect office.texts(css("h1")) == ["Dot offered $510"]
    office.click("Confirm the sale")
    expect office.is_visible("Sell Evening Star to Dot for $510?")
    office.click("Sell it")
    office.type("Amount received", "125")
    office.click("Record the payment")
    expect office.is_visible("Dot has paid $125, and still owes $385.")
  })
}
