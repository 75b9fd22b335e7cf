// The rules would all hold on a server that refused everything. So this plays generated offers,
// answers and decisions on the server and on a plain model of NOTES.md. They have to accept the
// same ones, and give the same final shares.
import calls { Edit, Seen }
import server/scenarios { TestClient, kill, move_clock, start, wait }
import ../share/money { Amount, Price, Usd }
import ../share/offer_status { Status }
import ./account { joined, signed_in }
import ./cancelling
import ./deciding { Answers }
import ./helpers { Collective, check_reply, collective, statuses }
import ./listings
import ./main { play }
import ./people { id_of }
import ./buying
import ./offers
import ./sales

// With so few choices, steps often meet. A step that names a buyer is about their latest offer.
type Buyer = pat | quinn
type Maker = ann | bea | cy

table Bid | amount: Price {
  low     | 450
  odd     | 520.01
  asking  | 600
  over    | 600.01
}

table Gift  | amount: Amount {
  nothing   | 0
  little    | 33.33
  some_more | 80
  lots      | 220.01
}

type Step =
  | offer(Buyer, Bid)
  | withdraw(Buyer)
  | answer(Buyer, Maker, Gift)
  | confirm(Buyer)
  | confirm_while_disabled(Buyer, Maker)
  | decline(Buyer)
  | cancel(Buyer)
  | disable_and_enable(Buyer)
  | take_down
  | put_back
  | four_days
  | clock_back
  | crash

// This keeps a buyer within the ten offers of a day, which the model leaves out.
type Steps = List<Step> where it.size <= 8

const star_shares: List<Usd> = [300, 220, 80]

data Bidding {
  id: Text,
  buyer: Buyer,
  amount: Usd,
  status: Status = :open,
  days: Int = 0,
  answers: List<Amount?> = [none, none, none],
}

// `sold_for` has the final shares of the sale that stands, if one does.
data Model { offers: List<Bidding> = [], is_up: Bool = true, sold_for: List<Usd> = [] }

fn Model.latest(self, buyer: Buyer) -> Size? { @offers.find_last_where(it => it.buyer == buyer) }

fn Model.close_all(edit self, status: Status) {
  for edit bidding in @offers {
    if bidding.status is :open { bidding.status = status }
  }
}

// This divides by the library's method, and not by the app's.
fn final_shares(bidding: Bidding) -> List<Usd>? {
  gap = star_shares.sum() - bidding.amount
  weights = bidding.answers.map(answer => (answer else 0).units)
  if gap == 0 { return star_shares }
  if weights.sum() < gap.units { return none }
  losses = try gap.split_by_weights(weights)
  List.filled_by(3, i => star_shares[i] - losses[i])
}

// Takes a step on both, and expects the server to accept it exactly if the model does.
fn take_step(edit model: Model, edit team: Collective, edit buyers: [TestClient], step: Step) {
  is_for_sale = model.is_up and model.sold_for.is_empty()
  match step {
    :offer(buyer, bid) => {
      has_open = model.offers.any(it => it.buyer == buyer and it.status is :open)
      reply = buyers[Int(buyer)].post_call(Server.buying.make_offer(team.star, bid.amount))
      if check_reply(reply, is_for_sale and not has_open and bid.amount <= 600) {
        id = buyers[Int(buyer)].send(Server.buying.mine())[0].id
        model.offers.push(Bidding { id, buyer, amount: bid.amount })
      }
    }
    :withdraw(buyer) => {
      edit bidding = model.offers[model.latest(buyer) else return]
      reply = buyers[Int(buyer)].post_call(Server.buying.withdraw(bidding.id))
      if check_reply(reply, bidding.status is :open) { bidding.status = :withdrawn }
    }
    :answer(buyer, maker, gift) => {
      edit bidding = model.offers[model.latest(buyer) else return]
      place = Int(maker)
      change = Edit.of(bidding.answers[place], some(gift.amount))
      reply = [team.ann, team.bea, team.cy][place].client.post_call(
        Server.offers.volunteer(bidding.id, change)
      )
      if check_reply(
        reply,
        bidding.status is :open and bidding.amount < 600 and gift.amount <= star_shares[place],
      ) {
        bidding.answers[place] = gift.amount
      }
    }
    :confirm(buyer) => confirm(edit model, team, buyer, none)
    :confirm_while_disabled(buyer, maker) => {
      id = id_of(team.cora, maker.name)
      team.cora.send(Server.people.set_disabled(id, true))
      confirm(edit model, team, buyer, maker)
      team.cora.send(Server.people.set_disabled(id, false))
      sign_in_again(edit team)
    }
    :decline(buyer) => {
      edit bidding = model.offers[model.latest(buyer) else return]
      reply = team.cora.post_call(Server.deciding.decline(seen(bidding)))
      if check_reply(reply, bidding.status is :open) { bidding.status = :declined }
    }
    :cancel(buyer) => {
      edit bidding = model.offers[model.latest(buyer) else return]
      reply = team.cora.post_call(Server.cancelling.cancel_sale(bidding.id, "Never paid"))
      if check_reply(reply, bidding.status is :accepted) {
        bidding.status = :cancelled
        model.sold_for = []
      }
    }
    :disable_and_enable(buyer) => {
      id = id_of(team.cora, buyer.name)
      for is_disabled in [true, false] {
        team.cora.send(Server.people.set_disabled(id, is_disabled))
      }

      buyers[Int(buyer)] = signed_in(buyer.name)
      for edit bidding in model.offers {
        if bidding.buyer == buyer and bidding.status is :open { bidding.status = :declined }
      }
    }
    :take_down => if check_reply(
      team.cora.post_call(Server.listings.take_down(team.star)),
      is_for_sale,
    ) {
      model.is_up = false
      model.close_all(:taken_down)
    }
    :put_back => if check_reply(
      team.cora.post_call(Server.listings.put_back(team.star)),
      model.sold_for.is_empty(),
    ) {
      model.is_up = true
    }
    :four_days => {
      wait(96h)
      for edit bidding in model.offers {
        bidding.days += 4
        if bidding.status is :open and bidding.days >= 7 { bidding.status = :lapsed }
      }
    }
    :clock_back => {
      move_clock(-96h)
      for edit bidding in model.offers { bidding.days -= 4 }
    }
    :crash => {
      kill()
      start([])
    }
  }
}

fn confirm(edit model: Model, team: Collective, buyer: Buyer, disabled: Maker?) {
  at = model.latest(buyer) else return
  if_sold = final_shares(model.offers[at])
  is_fair = if_sold is some(parts)
    and (disabled.map(it => parts[Int(it)] == star_shares[Int(it)]) else true)
  reply = team.cora.post_call(Server.deciding.confirm(seen(model.offers[at])))
  if check_reply(reply, model.offers[at].status is :open and is_fair) {
    model.sold_for = if_sold else panic("it's covered")
    model.offers[at].status = :accepted
    model.close_all(:sold_elsewhere)
  }
}

fn seen(bidding: Bidding) -> Seen<Answers> {
  Seen.of(Answers { offer_id: bidding.id, volunteered: bidding.answers })
}

fn compare(model: Model, team: Collective, buyers: [TestClient]) {
  for buyer in Buyer.all {
    own = model.offers.filter(it => it.buyer == buyer)
    expect statuses(buyers[Int(buyer)]) == own.map(it => it.status).reversed()
  }

  open = model.offers.filter(it => it.status is :open)
  shown = team.bea.client.send(Server.offers.open())
  expect shown.map(it => it.id) == open.map(it => it.id)
  for i, tally in shown {
    expect tally.lines.map(line => line.volunteered) == open[i].answers
    expect tally.lines.filter_map(line => line.final_share) == (final_shares(open[i]) else [])
  }

  lines = team.cora.send(Server.sales.earnings())
  expect lines.filter(it => it.state is not :cancelled).map(it => it.final_share) == model.sold_for
  for bidding in model.offers {
    kept = lines.filter(it => it.offer_id == bidding.id and it.state is :cancelled)
    expect kept.map(it => it.final_share)
      == if bidding.status is :cancelled { final_shares(bidding) else [] } else { [] }
  }
}

// Random steps seldom get as far as a sale, so this starts from an offer and ends by confirming.
fn play_both(first: [Gift; 3], steps: [Step]) {
  opening: List<Step> = [:offer(:pat, :odd), :offer(:quinn, :low)]
  answers: List<Step> = Maker.all.map(maker => :answer(:pat, maker, first[Int(maker)]))
  closing: List<Step> = [:confirm(:quinn), :confirm(:pat)]
  play(() => {
    var team = collective(), buyers = [joined("pat"), joined("quinn")]
    var model = Model {}, days_signed_in = 0
    for step in opening + answers + steps + closing {
      take_step(edit model, edit team, edit buyers, step)
      compare(model, team, buyers)

      // A session lasts 30 days, which the model leaves out.
      if step is :four_days { days_signed_in += 4 }
      if days_signed_in == 28 {
        sign_in_again(edit team)
        buyers = [signed_in("pat"), signed_in("quinn")]
        days_signed_in = 0
      }
    }
  })
}

fn sign_in_again(edit team: Collective) {
  team.cora = signed_in("admin")
  team.ann.client = signed_in("Ann")
  team.bea.client = signed_in("Bea")
  team.cy.client = signed_in("Cy")
}

test "the server agrees with a plain model of the offers" (first: [Gift; 3], steps: Steps)
    with scenarios {
  set_time_limit(5m)
  play_both(first, steps)
}

test "however an offer ended, setting the clock back doesn't reopen it" (
  first: [Gift; 3],
  steps: Steps,
) with scenarios {
  set_time_limit(5m)
  late: List<Step> = [:four_days, :four_days, :clock_back]
  play_both(first, steps + late)
}

test "the server agrees with the model once a sale has been cancelled" (steps: Steps)
    with scenarios {
  set_time_limit(5m)
  falling_through: List<Step> = [:confirm(:pat), :cancel(:pat), :offer(:quinn, :asking)]
  play_both([:some_more, :nothing, :little], falling_through + steps)
}

test "the server agrees with the model while a maker is disabled" (first: [Gift; 3], away: Maker)
    with scenarios {
  set_time_limit(5m)
  play_both(first, [:confirm_while_disabled(:pat, away)])
}

test "the server agrees with the model after more than a month" with scenarios {
  play_both([:lots, :nothing, :nothing], List.filled(8, Step.four_days))
}
