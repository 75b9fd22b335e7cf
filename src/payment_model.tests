// Plays generated payments, voids and cancellations on the server and on a plain model of NOTES.md.
// They have to accept the same ones, and everyone has to be shown the same figures.
import server/scenarios { TestClient, kill, start }
import ../share/money { Usd }
import ./account { joined }
import ./cancelling
import ./helpers {
  Collective, Maker, answer, as_shown, check_reply, collective, confirm_sale, line_states, on_board,
  rename, retitle,
}
import ./main { play }
import ./sales { LineState }
import ./balances
import ./buying
import ./ledger
import ./paying
import ./receipts

// Which sale or payment, counting back from the newest and going round again.
type Pick = Int where 0 <= it <= 3

// Ann, Bea or Cy.
type Place = Int where 0 <= it <= 2
type Portion = a_cent | all_but_a_cent | the_rest | a_cent_over

type Step =
  | receive(Pick, Portion)
  | pay(Place, Pick, Pick)
  | void(Pick)
  | cancel(Pick)
  | sell_what_is_unsold
  | rename_everything
  | crash

// This keeps the buyer within the ten offers of a day, which the model leaves out.
type Steps = List<Step> where it.size <= 14

// Cy gives up all $80 of her share of the star. She has none in the other quilt.
data Sold {
  id: Text,
  quilt_id: Text,
  title: Text,
  buyer: Text,
  final_shares: List<Usd>,
  is_cancelled: Bool = false,
}

// `maker` is none if it's from the buyer, and only then has it a number.
data Paid {
  id: Text,
  maker: Int?,
  sales: List<Text>,
  amount: Usd,
  number: Int? = none,
  is_void: Bool = false,
}

data Model {
  sales: List<Sold> = [],
  payments: List<Paid> = [],
  last_number: Int = 0,
  renamings: Int = 0,
}

data Cast { team: Collective, makers: List<Maker>, dot: TestClient, geese: Text }

fn Model.standing(self, sale: Sold) -> List<Paid> {
  @payments.filter(it => not it.is_void and it.sales.has(sale.id))
}

fn Model.paid_in(self, sale: Sold) -> Usd {
  @standing(sale).filter(it => it.maker is none).sum(it => it.amount)
}

fn Model.state(self, sale: Sold, maker: Int) -> LineState? {
  share = try sale.final_shares.get(maker)
  if sale.is_cancelled { return :cancelled }
  if @paid_in(sale) < sale.final_shares.sum() { return :awaiting_buyer }
  if share == 0 or @standing(sale).any(it => it.maker == maker) { :paid } else { :due }
}

fn from_end(size: Int, pick: Pick) -> Int { size - 1 - pick % size }

fn take_step(edit model: Model, cast: Cast, step: Step) {
  cora = cast.team.cora
  match step {
    :receive(pick, portion) => {
      sale = copy model.sales[from_end(model.sales.size, pick)]
      owed = sale.final_shares.sum() - model.paid_in(sale)
      amount: Usd = match portion {
        :a_cent => 0.01
        :all_but_a_cent => owed - 0.01
        :the_rest => owed
        :a_cent_over => owed + 0.01
      }

      if amount <= 0 { return }
      reply = cora.post_call(Server.paying.from_buyer(sale.id, amount))
      if check_reply(reply, not sale.is_cancelled and amount <= owed) {
        model.last_number += 1
        model.payments.push(Paid {
          id: newest_payment(cora),
          maker: none,
          sales: [sale.id],
          amount,
          number: model.last_number,
        })
      }
    }
    :pay(maker, first, second) => {
      ids: List<Text> =
        [first, second].map(pick => model.sales[from_end(model.sales.size, pick)].id)
      chosen = model.sales.filter(sale => ids.has(sale.id))
      reply = cora.post_call(Server.paying.to_maker(cast.makers[maker].id, ids))
      if check_reply(reply, chosen.all(sale => model.state(sale, maker) is some(:due))) {
        amount = chosen.sum(sale => sale.final_shares[maker])
        model.payments.push(Paid { id: newest_payment(cora), maker, sales: ids, amount })
      }
    }
    :void(pick) => {
      at = from_end(model.payments.size, pick)
      payment = copy model.payments[at]
      is_relied_on = payment.maker is none and model.payments.any(it => {
        it.maker is not none and not it.is_void and it.sales.has(payment.sales[0])
      })

      reply = cora.post_call(Server.paying.void(payment.id, "A mistake"))
      if check_reply(reply, not payment.is_void and not is_relied_on) {
        model.payments[at].is_void = true
      }
    }
    :cancel(pick) => {
      at = from_end(model.sales.size, pick)
      sale = copy model.sales[at]
      reply = cora.post_call(Server.cancelling.cancel_sale(sale.id, "Never paid"))
      if check_reply(reply, not sale.is_cancelled and model.standing(sale).is_empty()) {
        model.sales[at].is_cancelled = true
      }
    }
    :sell_what_is_unsold => {
      sell(edit model, cast, cast.team.star, [300, 220, 0])
      sell(edit model, cast, cast.geese, [450, 125.50])
    }
    :rename_everything => {
      model.renamings += 1
      rename(cast.dot, "Dot {model.renamings}")
      retitle(cast.team, cast.team.star, "Star {model.renamings}")
      retitle(cast.team, cast.geese, "Geese {model.renamings}")
    }
    :crash => {
      kill()
      start([])
    }
  }
}

fn sell(edit model: Model, cast: Cast, quilt_id: Str, final_shares: List<Usd>) {
  if model.sales.any(it => it.quilt_id == quilt_id and not it.is_cancelled) { return }
  id = cast.dot.send(Server.buying.make_offer(quilt_id, final_shares.sum()))
  if quilt_id == cast.team.star { answer(cast.team.cy, id, 80) }
  confirm_sale(cast.team, id)
  title: Text = "{if quilt_id == cast.geese { "Geese" } else { "Star" }} {model.renamings}"
  model.sales.push(Sold { id, quilt_id, title, buyer: "Dot {model.renamings}", final_shares })
}

fn newest_payment(cora: TestClient) -> Text { cora.send(Server.ledger.payments())[0].id }

fn compare(model: Model, cast: Cast) {
  (sold, paid) = (model.sales.reversed(), model.payments.reversed())
  expect cast.team.cora.send(Server.ledger.payments())
      .map(it => (it.number, it.amount, it.voided is not none))
    == paid.map(it => (it.number, it.amount, it.is_void))
  expect cast.dot.send(Server.buying.mine()).map(it => it.paid)
    == sold.map(sale => model.paid_in(sale))
  for sale in sold { compare_receipt(model, cast, sale) }

  shown = cast.team.cora.send(Server.balances.all())
  expect shown.held == paid
    .filter(it => not it.is_void)
    .sum(it => if it.maker is none { it.amount } else { -it.amount })
  expect shown.owing.flat_map(it => it.parts).sum(part => part.amount)
    == sold.filter(it => not it.is_cancelled).sum(it => it.final_shares.sum() - model.paid_in(it))
  for place, maker in cast.makers {
    expect line_states(maker.client) == sold.filter_map(sale => model.state(sale, place))
    expect maker.client.send(Server.ledger.payments()).map(it => it.id)
      == paid.filter(it => it.maker == place).map(it => it.id)
    due = model.sales.filter(sale => model.state(sale, place) is some(:due))
    expect shown.due
        .filter(it => it.person_id == maker.id)
        .flat_map(it => it.parts)
        .map(part => part.amount)
      == due.map(sale => sale.final_shares[place])
  }
}

fn compare_receipt(model: Model, cast: Cast, sale: Sold) {
  shown = cast.dot.send(Server.receipts.one(sale.id))
  expect shown == cast.team.cora.send(Server.receipts.one(sale.id))
  expect shown.payments.map(it => (some(it.number), it.amount.units, it.is_void))
    == model.payments
      .filter(it => it.maker is none and it.sales.has(sale.id))
      .map(it => (it.number, it.amount.units, it.is_void))
  expect (shown.title, shown.buyer) == (sale.title, sale.buyer)
  expect shown.price == sale.final_shares.sum() and shown.is_cancelled == sale.is_cancelled
  expect shown.paid == model.paid_in(sale)
  expect shown.owed == if sale.is_cancelled { 0 } else { shown.price - model.paid_in(sale) }
}

// Random steps seldom pay a whole price, so this starts with one or both of the quilts paid for.
test "the payments agree with a plain model" (paid_for: Pick, steps: Steps) with scenarios {
  set_time_limit(5m)
  opening: List<Step> = [
    :rename_everything,
    :sell_what_is_unsold,
    :receive(1, :the_rest),
    :receive(paid_for, :the_rest),
  ]
  play(() => {
    team = collective()
    geese = on_board(team.cora, "Geese", [(team.ann, 450), (team.bea, 125.50)])
    cast = Cast { team, makers: [team.ann, team.bea, team.cy], dot: joined("Dot"), geese }
    var model = Model {}
    for step in opening + steps {
      take_step(edit model, cast, step)
      compare(model, cast)
    }
  })
}
