// Plays generated news and mail trouble. However the relay behaves, each person has to get their
// news in the order that it happened, and may only miss that of a sale that was later cancelled.
import calls { Edit }
import server/scenarios {
  Checkpoint, TestClient, checkpoint, kill, move_clock, set_peer, start, wait,
}
import ./account { joined }
import ./helpers {
  Collective, as_shown, cancel, collective, confirm_sale, inbox, listing, on_board, pay, pieced,
  receive, sell_new, turn_away, undo,
}
import ./main { play }
import ./buying
import ./listings

with scenarios

// Each of these undoes the one before it, so that its mail contradicts the last.
type Deed = sell_or_cancel | take_off_or_put_back | pay_or_void

// A relay that's `dropping` takes the mail, and hangs up before it says so.
type Relay = working | down | dropping | putting_off_ann
type Pause = no_time | a_while | a_restart | clock_back

data Step { relay: Relay, deed: Deed, then: Pause }
type Steps = List<Step> where it.size <= 8

data News { to: Text, subject: Text, is_overtaken: Bool = false }

// Dot has paid for Geese, which is Ann's. Ann and Cy share Log Cabin.
data World {
  team: Collective,
  dot: TestClient,
  geese_sale: Text,
  cabin: Text,
  star_sale: Text? = none,
  payment: Text? = none,
  is_cy_on: Bool = true,
  news: List<News> = [],
}

fn World.tell(edit self, names: [Str], subject: Str) {
  for to in names { @news.push(News { to, subject }) }
}

const yours = "Your offer on Evening Star"
const has_sold = "Evening Star has sold"

fn World.sell_or_cancel(edit self) {
  if @star_sale.take() is some(sale) {
    cancel(@team, sale)
    for edit earlier in @news {
      if earlier.subject == yours or earlier.subject == has_sold { earlier.is_overtaken = true }
    }

    @tell(["dot"], "Your purchase of Evening Star was cancelled")
    @tell(["ann", "cy"], "The sale of Evening Star was cancelled")
  } else {
    sale = @dot.send(Server.buying.make_offer(@team.star, 600))
    confirm_sale(@team, sale)
    @star_sale = sale
    @tell(["dot"], yours)
    @tell(["ann", "cy"], has_sold)
  }
}

fn World.take_off_or_put_back(edit self) {
  was = @team.cora.send(Server.listings.one(@cabin))
  var now = listing("Log Cabin", [pieced(@team.ann, 100)])
  @is_cy_on = not @is_cy_on
  if @is_cy_on {
    now.shares.push(pieced(@team.cy, 50))
    @tell(["cy"], "Please agree to your share of Log Cabin")
  } else {
    @tell(["cy"], "You no longer have a share of Log Cabin")
  }

  _ = @team.cora.send(Server.listings.update(@cabin, Edit.of(was, now)))
}

fn World.pay_or_void(edit self) {
  if @payment.take() is some(payment) {
    undo(@team, payment)
    @tell(["ann"], "A payment to you was voided")
  } else {
    @payment = pay(@team, @team.ann, [@geese_sale])
    @tell(["ann"], "A payment to you was recorded")
  }
}

fn World.take_step(edit self, step: Step) {
  match step.relay {
    :working => set_peer("smtp", :ok)
    :down => set_peer("smtp", :down, optional: true)
    :dropping => set_peer("smtp", :drop, optional: true)
    :putting_off_ann => turn_away("ann", 451)
  }

  match step.deed {
    :sell_or_cancel => @sell_or_cancel()
    :take_off_or_put_back => @take_off_or_put_back()
    :pay_or_void => @pay_or_void()
  }

  match step.then {
    :no_time => {}
    :a_while => wait(100s)
    :a_restart => {
      kill()
      start([])
    }
    :clock_back => move_clock(-10m)
  }
}

fn World.compare(self, name: Str, since: Checkpoint) {
  arrived = inbox(name, since)
  var expected = List<Text>()
  for news in @news.filter(it => it.to == name) {
    if not news.is_overtaken or arrived.get(expected.size) == news.subject {
      expected.push(news.subject)
    }
  }

  expect arrived == expected
}

test "whatever the relay does, each person gets their news in the order that it happened" (
  steps: Steps,
) {
  set_time_limit(5m)
  play(() => {
    (team, dot) = (collective(), joined("dot"))
    geese_sale = sell_new(team, dot, "Geese", [(team.ann, 200)])
    _ = receive(team, geese_sale, 200)
    cabin = on_board(team.cora, "Log Cabin", [(team.ann, 100), (team.cy, 50)])
    var world = World { team, dot, geese_sale, cabin }
    wait(1m)
    since = checkpoint()
    for step in steps { world.take_step(step) }

    turn_away("ann", 451)
    wait(1h, jumps: 20)
    for name in ["dot", "cy"] { world.compare(name, since) }
    set_peer("smtp", :ok)
    wait(1h, jumps: 20)
    world.compare("ann", since)
  })
}
