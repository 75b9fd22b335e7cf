// offer_model.tests begins with a quilt's first offer. This does the same for what comes before
// that: it plays generated steps on the server and on a plain model of who has agreed to what.
import calls { Edit, Seen }
import server/scenarios { Reply, TestClient, anonymous, checkpoint, kill, start, wait }
import ../share/money { Price }
import ./account { joined }
import ./agreeing { OwnShare }
import ./helpers { Collective, check_reply, collective, listing, pieced }
import ./main { play }
import ./board
import ./books
import ./buying
import ./listings

type Maker = ann | bea | cy

// With so few amounts, a share is often changed back, and a maker often agrees to an old one.
table Part | amount: Price {
  small    | 80
  middling | 220
  large    | 300
}

type Step =
  | set_share(Maker, Part?)
  | reverse_order
  | agree(Maker)
  | agree_to(Maker, Part)
  | take_down
  | put_back
  | offer
  | crash

type Steps = List<Step> where it.size <= 10

// `share` is none while she's off the quilt.
data Standing { maker: Maker, share: Price?, agreed_to: Price?, mails: Int = 0 }
data Model { makers: List<Standing>, is_up: Bool = true, has_had_offer: Bool = false }

fn Model.place(self, maker: Maker) -> Size {
  @makers.find_where(it => it.maker == maker) else panic("all three are there")
}

fn Model.is_on_board(self) -> Bool {
  @is_up and @makers.all(it => it.share is none or it.agreed_to == it.share)
}

fn account_of(team: Collective, maker: Maker) -> helpers.Maker {
  copy [team.ann, team.bea, team.cy][Int(maker)]
}

// Takes a step on both, and expects the server to accept it exactly if the model does.
fn take_step(edit model: Model, team: Collective, dot: TestClient, step: Step) {
  match step {
    :set_share(maker, part) => {
      var makers = copy model.makers
      edit hers = makers[model.place(maker)]
      if hers.share == part?.amount { return }
      hers = Standing { maker, share: part?.amount, agreed_to: none, mails: hers.mails + 1 }
      relist(edit model, team, makers)
    }
    :reverse_order => {
      if model.makers.count(it => it.share is not none) > 1 {
        relist(edit model, team, model.makers.reversed())
      }
    }
    :agree(maker) =>
      agree_to(edit model, team, maker, model.makers[model.place(maker)].share else 1)
    :agree_to(maker, part) => agree_to(edit model, team, maker, part.amount)
    :take_down => {
      if check_reply(team.cora.post_call(Server.listings.take_down(team.star)), model.is_up) {
        model.is_up = false
      }
    }
    :put_back => {
      team.cora.send(Server.listings.put_back(team.star))
      model.is_up = true
    }
    :offer => {
      if check_reply(dot.post_call(Server.buying.make_offer(team.star, 1)), model.is_on_board()) {
        model.has_had_offer = true
        dot.send(Server.buying.withdraw(dot.send(Server.buying.mine())[0].id))
      }
    }
    :crash => {
      wait(1m)  // A mail that's being sent would be sent again.
      kill()
      start([])
    }
  }
}

fn relist(edit model: Model, team: Collective, makers: List<Standing>) {
  lines = makers.filter_map(it => it.share.map(share => pieced(account_of(team, it.maker), share)))
  change = Edit.of(team.cora.send(Server.listings.one(team.star)), listing("Evening Star", lines))
  reply = team.cora.post_call(Server.listings.update(team.star, change))
  if check_reply(reply, not model.has_had_offer and not lines.is_empty()) { model.makers = makers }
}

fn agree_to(edit model: Model, team: Collective, maker: Maker, amount: Price) {
  edit hers = model.makers[model.place(maker)]
  shown = Seen.of(OwnShare { quilt_id: team.star, amount })
  reply = account_of(team, maker).client.post_call(Server.agreeing.agree(shown))
  if hers.share is none {
    expect reply.status() == 404
  } else if check_reply(reply, hers.share == amount) {
    hers.agreed_to = amount
  }
}

fn compare(model: Model, team: Collective) {
  listed = model.makers.filter(it => it.share is not none)
  shares = team.cora.send(Server.books.of_quilt(team.star))?.shares else []
  expect shares.map(it => (some(it.amount), it.is_agreed))
    == listed.map(it => (it.share, it.agreed_to == it.share))
  expect anonymous().send(Server.board.list()).size == if model.is_on_board() { 1 } else { 0 }
  expect team.cora.send(Server.books.waiting()).is_empty()
    == listed.all(it => it.agreed_to == it.share)
}

test "the server agrees with a plain model of the agreements" (steps: Steps) with scenarios {
  set_time_limit(5m)

  // However the steps leave it, the quilt can still be brought to the board.
  closing: List<Step> = [:agree(:ann), :agree(:bea), :agree(:cy), :put_back]
  play(() => {
    (team, dot) = (collective(), joined("Dot"))
    var model = Model {
      makers: [
        Standing { maker: :ann, share: 300, agreed_to: 300 },
        Standing { maker: :bea, share: 220, agreed_to: 220 },
        Standing { maker: :cy, share: 80, agreed_to: 80 },
      ],
    }

    wait(1m)
    since = checkpoint()
    for step in steps + closing {
      take_step(edit model, team, dot, step)
      compare(model, team)
    }

    expect model.is_on_board()
    wait(1m)
    for standing in model.makers {
      mails = since.outgoing_calls("MAIL {standing.maker.name}@example.com")
      expect mails.count(it => it.header("Subject").contains("share")) == standing.mails
    }
  })
}
