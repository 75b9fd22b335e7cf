// The collective that the scenes are played in, and the steps that they share. The starter's own
// helpers are where Stet's guide has them: `play` in main.tests, and those that add or sign in a
// user in account.tests and people.tests.
import calls { Edit, Seen }
import codec
import server/scenarios { Behavior, Checkpoint, Reply, TestClient, set_peer, set_peer_behavior }
import ../share/description { Description, Title }
import ../share/money { Amount, Price }
import ../share/offer_status { Status }
import ./account { UserName, joined, signed_in }
import ./agreeing { OwnShare }
import ./cancelling
import ./deciding { Answers }
import ./listings { Listing, ShareLine }
import ./offer { Note }
import ./payment { Reason }
import ./people { invited }
import ./photos
import ./receipts
import ./sales { LineState }
import ./board
import ./books
import ./buying
import ./offers
import ./paying

// ## The collective

pub data Maker { client: TestClient, id: Text }

// Cora is the coordinator. Ann, Bea and Cy made the quilt `star`, which is listed at $600.
pub data Collective { cora: TestClient, ann: Maker, bea: Maker, cy: Maker, star: Text }

pub fn maker(name: Str) -> Maker {
  (client, id) = invited(name, :maker)
  Maker { client, id }
}

pub fn collective() -> Collective {
  team = just_listed()
  for by in [copy team.ann, copy team.bea, copy team.cy] { agree(by, team.star) }
  team
}

// The same, before any of them has agreed to her share.
pub fn just_listed() -> Collective {
  (cora, ann, bea, cy) = (signed_in("admin"), maker("Ann"), maker("Bea"), maker("Cy"))
  star = cora.send(Server.listings.add(listing("Evening Star", [
    pieced(ann, 300),
    ShareLine { maker_id: bea.id, quilted: true, amount: 220 },
    ShareLine { maker_id: cy.id, bound: true, amount: 80 },
  ])))

  Collective { cora, ann, bea, cy, star }
}

pub fn rename(client: TestClient, name: UserName) {
  _ = client.send(Server.account.rename(Edit.of(client.send(Server.account.my_name()), name)))
}

// ## Quilts

pub fn listing(title: Title, shares: List<ShareLine>) -> Listing {
  Listing { description: Description { title, width: 60, length: 80 }, shares }
}

pub fn pieced(by: Maker, amount: Price) -> ShareLine {
  ShareLine { maker_id: by.id, pieced: true, amount }
}

// Has a maker look at her share of a quilt, and agree to it.
pub fn agree(by: Maker, quilt_id: Str) {
  shares = by.client.send(Server.books.of_quilt(quilt_id))?.shares else []
  mine = shares.first_where(share => share.is_mine) else panic("she has a share")
  by.client.send(Server.agreeing.agree(Seen.of(OwnShare { quilt_id, amount: mine.amount })))
}

// Lists another quilt, has its makers agree, and returns its id.
pub fn on_board(cora: TestClient, title: Title, shares: [(Maker, Price)]) -> Text {
  lines = shares.map(((by, amount)) => pieced(by, amount))
  id = cora.send(Server.listings.add(listing(title, lines)))
  for (by, _) in shares { agree(by, id) }
  id
}

pub fn retitle(team: Collective, quilt_id: Str, title: Title) {
  was = team.cora.send(Server.listings.one(quilt_id))
  _ = team.cora.send(Server.listings.update(quilt_id, Edit.of(was, listing(title, was.shares))))
}

// The quilt's shares as they stand, but with this amount for Ann.
pub fn with_anns(team: Collective, amount: Price) -> List<ShareLine> {
  var lines = team.cora.send(Server.listings.one(team.star)).shares
  lines[0].amount = amount
  lines
}

pub fn set_shares(team: Collective, lines: List<ShareLine>) {
  was = team.cora.send(Server.listings.one(team.star))
  change = Edit.of(was, listing(was.description.title, lines))
  _ = team.cora.send(Server.listings.update(team.star, change))
}

// Two pixels, and a note that they were taken on Elm Street.
pub fn small_png() -> List<u8> {
  codec.from_base64(
    "iVBORw0KGgoAAAANSUhEUgAAAAIAAAABCAIAAAB7QOjdAAAAEHRFWHRQbGFjZQBFbG0gU3RyZWV0"
      + "tCSD7QAAAA9JREFUeJxjmGOlp2QSBwAGtQG5E9q3iwAAAABJRU5ErkJggg=="
  ) else panic("that's base64")
}

pub fn as_upload(bytes: List<u8>) -> calls.Upload<5_000_000> {
  calls.Upload { client_file_name: "star.png", client_content_type: "image/png", bytes }
}

// ## Offers and sales

// How a buyer's offers stand, newest first.
pub fn statuses(buyer: TestClient) -> List<Status> {
  buyer.send(Server.buying.mine()).map(it => it.status)
}

// Has a new buyer make an offer, and returns its id.
pub fn offer_from(name: Str, quilt_id: Str, amount: Price) -> Text {
  joined(name).send(Server.buying.make_offer(quilt_id, amount))
}

// Has a maker look at an offer, and say what she would give up.
pub fn answer(by: Maker, offer_id: Str, amount: Amount) {
  lines = by.client.send(Server.offers.one(offer_id)).lines
  mine = lines.first_where(line => line.is_mine) else panic("she has a share")
  _ = by.client.send(Server.offers.volunteer(offer_id, Edit.of(mine.volunteered, some(amount))))
}

pub fn volunteered(team: Collective, offer_id: Str) -> List<Amount?> {
  team.cora.send(Server.offers.one(offer_id)).lines.map(line => line.volunteered)
}

pub fn final_shares(team: Collective, offer_id: Str) -> List<Amount?> {
  team.cora.send(Server.offers.one(offer_id)).lines.map(line => line.final_share)
}

// What the coordinator's screen would send with a decision.
pub fn as_shown(team: Collective, offer_id: Str) -> Seen<Answers> {
  Seen.of(Answers { offer_id, volunteered: volunteered(team, offer_id) })
}

// Has Cora look at an offer, and confirm it as it's shown.
pub fn confirm_sale(team: Collective, offer_id: Str) {
  team.cora.send(Server.deciding.confirm(as_shown(team, offer_id)))
}

pub fn decline_offer(team: Collective, offer_id: Str, reply: Note = "") {
  team.cora.send(Server.deciding.decline(as_shown(team, offer_id), reply))
}

pub fn cancel(team: Collective, offer_id: Str, reason: Reason = "Never paid") {
  team.cora.send(Server.cancelling.cancel_sale(offer_id, reason))
}

// Offers $510 for `star`. Ann volunteers $40 and Cy $80, and Bea doesn't answer. Returns its id.
pub fn offer_for_star(team: Collective, buyer: TestClient) -> Text {
  id = buyer.send(Server.buying.make_offer(team.star, 510))
  answer(team.ann, id, 40)
  answer(team.cy, id, 80)
  id
}

// Confirms that offer, with final shares of $270, $220 and $20. Returns its id.
pub fn sell_star(team: Collective, buyer: TestClient) -> Text {
  id = offer_for_star(team, buyer)
  confirm_sale(team, id)
  id
}

// Lists another quilt, and sells it at its asking price. Returns the offer's id.
pub fn sell_new(
  team: Collective,
  buyer: TestClient,
  title: Title,
  shares: [(Maker, Price)],
) -> Text {
  quilt_id = on_board(team.cora, title, shares)
  id = buyer.send(Server.buying.make_offer(quilt_id, shares.sum(share => share.1)))
  confirm_sale(team, id)
  id
}

// ## Payments

// Has Cora record a payment from a sale's buyer, and returns its id.
pub fn receive(team: Collective, offer_id: Str, amount: Price) -> Text {
  team.cora.send(Server.paying.from_buyer(offer_id, amount))
}

// Has Cora record one payment to a maker for these sales, and returns its id.
pub fn pay(team: Collective, to: Maker, offer_ids: List<Text>) -> Text {
  team.cora.send(Server.paying.to_maker(to.id, offer_ids))
}

pub fn undo(team: Collective, payment_id: Str, reason: Reason = "A mistake") {
  team.cora.send(Server.paying.void(payment_id, reason))
}

// How the lines that someone sees in Sales stand, newest first.
pub fn line_states(client: TestClient) -> List<LineState> {
  client.send(Server.sales.earnings()).map(it => it.state)
}

// A receipt's payments, and then what's paid and owed.
pub fn figures(client: TestClient, sale: Str) -> List<Text> {
  shown = client.send(Server.receipts.one(sale))
  lines =
    shown.payments.map(it => "{it.number}: {it.amount}{if it.is_void { " void" } else { "" }}")
  lines + ["paid {shown.paid}", "owed {shown.owed}"]
}

// ## Mail

// The subjects of someone's mail, oldest first.
pub fn subjects(name: Str, since: Checkpoint) -> List<Text> {
  since.outgoing_calls("MAIL {name}@example.com").map(call => call.header("Subject"))
}

// The same, without a copy that came straight after itself, as one may if the relay's answer is
// lost.
pub fn inbox(name: Str, since: Checkpoint) -> List<Text> {
  var arrived = List<Text>(), last_id = ""
  for call in since.outgoing_calls("MAIL {name}@example.com") {
    if call.header("Message-ID") != last_id { arrived.push(call.header("Subject")) }
    last_id = call.header("Message-ID")
  }

  arrived
}

// Has the relay answer with this code for one address, and take everyone else's mail.
pub fn turn_away(name: Str, code: Int) {
  set_peer("smtp", :ok)
  set_peer_behavior(
    "smtp",
    Behavior { response: :status(code), path: "{name}@example.com" },
    optional: true,
  )
}

// ## For tests of the whole app

// The path of each screen that shows what has been saved. Add any new one.
pub fn every_screen(team: Collective) -> List<Text> {
  var paths: List<Text> = [
    "/", "/account", "/my-offers", "/new-quilt", "/offers", "/payments", "/people", "/sales",
    "/waiting",
  ]
  for quilt in team.cora.send(Server.board.list()) {
    paths.extend(["/quilts/{quilt.id}", "/quilts/{quilt.id}/edit"])
  }

  for open in team.cora.send(Server.offers.open()) { paths.push("/offers/{open.id}") }
  for past in team.cora.send(Server.offers.past()) {
    paths.extend(["/offers/{past.id}", "/receipts/{past.id}"])
  }

  paths
}

// `two_worlds` can't make these calls up by itself, since they need a real offer or a file.
pub fn try_coordinators_calls(outsider: TestClient, offer_id: Str, guess: List<Amount?>) {
  seen = Seen.of(Answers { offer_id, volunteered: guess })
  expect outsider.send(Server.deciding.confirm(seen)) fails _
  expect outsider.send(Server.deciding.decline(seen)) fails _
  expect outsider.send(Server.cancelling.cancel_sale(offer_id, "Any")) fails _
  expect outsider.send(Server.listings.take_down("any")) fails _
  expect outsider.send(Server.listings.put_back("any")) fails _
  expect outsider.send(Server.paying.from_buyer(offer_id, 1)) fails _
  expect outsider.send(Server.paying.to_maker("any", [offer_id])) fails _
  expect outsider.send(Server.paying.void("any", "Any")) fails _
  expect outsider.send(Server.photos.set("any", as_upload(small_png()))) fails _
}

// Expects the server to have accepted a step exactly if a plain model does, and returns whether.
pub fn check_reply(reply: Reply, is_valid: Bool) -> Bool {
  expect reply.status() == if is_valid { 200 } else { 400 }
  is_valid
}
