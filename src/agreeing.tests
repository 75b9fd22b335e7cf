import calls { Edit, Seen }
import tasks
import test_tabs { css }
import server/scenarios { anonymous, becomes_true, kill, start, wait }
import ./account { joined, signed_in }
import ./helpers {
  Collective, Maker, agree, as_shown, as_upload, collective, confirm_sale, just_listed, listing,
  maker, offer_from, pieced, set_shares, small_png, with_anns,
}
import ./listings { ShareLine }
import ./main { play }
import ./people { id_of }
import ./board
import ./books
import ./buying
import ./photos

with scenarios

fn awaited(team: Collective, quilt_id: Str) -> List<Text> {
  shares = team.cora.send(Server.books.of_quilt(quilt_id))?.shares else panic("she sees them all")
  shares.filter(share => not share.is_agreed).map(share => share.name)
}

fn prices_on_board() -> List<Price> { anonymous().send(Server.board.list()).map(it => it.price) }

fn seen(quilt_id: Str, amount: Price) -> Seen<OwnShare> { Seen.of(OwnShare { quilt_id, amount }) }

test "a coordinator can't lower a maker's share and sell the quilt without asking her" {
  play(() => {
    team = collective()
    lowered = with_anns(team, 210)
    var quilt = copy team.star
    if each(true, false) {
      set_shares(team, lowered)
    } else {
      team.cora.send(Server.listings.take_down(team.star))
      quilt = team.cora.send(Server.listings.add(listing("Evening Star", lowered)))
    }

    expect joined("Dot").send(Server.buying.make_offer(quilt, 510)) fails e
      and e.message == "That quilt is waiting for its makers, so it isn't for sale yet."
  })
}

test "a new quilt waits for all its makers, and nobody else can agree for them" {
  play(() => {
    (team, dot, di) = (just_listed(), joined("Dot"), maker("Di").client)
    agree(team.ann, team.star)
    agree(team.bea, team.star)
    expect awaited(team, team.star) == ["Cy"]
    expect prices_on_board() == [] and dot.send(Server.board.list()).is_empty()
    expect dot.send(Server.buying.make_offer(team.star, 600)) fails e and e.kind is :invalid

    for_cy = Server.agreeing.agree(seen(team.star, 80))
    expect team.cora.send(for_cy) fails e
      and e.message == "Only this quilt's makers can agree to a share of it."
    for outsider in [copy dot, di] {
      expect outsider.send(for_cy) fails e and e.kind is :not_found
    }

    expect team.ann.client.send(for_cy) fails e and e.code == "changed_elsewhere"
    kill()
    start([])
    expect awaited(team, team.star) == ["Cy"]

    team.cy.client.send(for_cy)
    expect prices_on_board() == [600]
    _ = dot.send(Server.buying.make_offer(team.star, 600))
  })
}

test "a share that goes up or down has to be agreed afresh, even if it's changed back" {
  play(() => {
    team = collective()
    set_shares(team, with_anns(team, each(210, 300.01)))
    expect prices_on_board() == [] and awaited(team, team.star) == ["Ann"]
    set_shares(team, with_anns(team, 300))
    expect prices_on_board() == [] and awaited(team, team.star) == ["Ann"]
    agree(team.ann, team.star)
    expect prices_on_board() == [600]
  })
}

test "a maker is stopped if her share has changed since she looked" {
  play(() => {
    team = just_listed()
    set_shares(team, with_anns(team, 210))
    expect team.ann.client.send(Server.agreeing.agree(seen(team.star, 300))) fails e
      and e.message == "Your share has changed. Look at it again before you agree."
    expect awaited(team, team.star) == ["Ann", "Bea", "Cy"]
    for by in [copy team.ann, copy team.bea, copy team.cy] { agree(by, team.star) }
    expect prices_on_board() == [510]
  })
}

test "agreeing doesn't put a quilt back, and putting it back doesn't skip the waiting" {
  play(() => {
    team = collective()
    _ = offer_from("Dot", team.star, 500)
    team.cora.send(Server.listings.take_down(team.star))
    again = team.cora.send(Server.listings.add(listing("Evening Star", with_anns(team, 210))))
    expect awaited(team, again) == ["Ann", "Bea", "Cy"]
    team.cora.send(Server.listings.take_down(again))
    team.cora.send(Server.listings.put_back(again))
    expect prices_on_board() == [] and awaited(team, again) == ["Ann", "Bea", "Cy"]

    team.cora.send(Server.listings.take_down(again))
    for by in [copy team.ann, copy team.bea, copy team.cy] { agree(by, again) }
    expect prices_on_board() == []
    team.cora.send(Server.listings.put_back(again))
    expect prices_on_board() == [510]
  })
}

test "the title, photo, jobs and order affect no agreement, and a maker who is taken off isn't waited for" {
  play(() => {
    team = just_listed()
    agree(team.ann, team.star)
    agree(team.bea, team.star)
    was = team.cora.send(Server.listings.one(team.star))
    _ = team.cora.send(Server.listings.update(team.star, Edit.of(was, listing("Star", was.shares))))
    team.cora.send(Server.photos.set(team.star, as_upload(small_png())))
    set_shares(team, [pieced(team.cy, 80), pieced(team.bea, 220), pieced(team.ann, 300)])
    expect prices_on_board() == [] and awaited(team, team.star) == ["Cy"]
    set_shares(team, was.shares[..2])
    expect prices_on_board() == [520]
  })
}

test "a maker who is taken off and added again has to agree afresh" {
  play(() => {
    team = collective()
    all = with_anns(team, 300)
    set_shares(team, all[..2])
    set_shares(team, all)
    expect prices_on_board() == [] and awaited(team, team.star) == ["Cy"]
  })
}

test "a coordinator's own share is waited for, and so are an invited and a disabled maker's" {
  play(() => {
    team = collective()
    team.cora.send(Server.people.invite("Fay", "fay@example.com", :maker))
    team.cora.send(Server.people.set_disabled(team.ann.id, true))
    cora = Maker { client: team.cora, id: id_of(team.cora, "admin") }
    fays = ShareLine { maker_id: id_of(team.cora, "fay"), amount: 30, bound: true }
    set_shares(team, [pieced(cora, 10), pieced(team.ann, 20), fays])
    expect awaited(team, team.star) == ["Coordinator", "Ann", "Fay"]
    agree(cora, team.star)
    team.cora.send(Server.people.set_disabled(team.ann.id, false))
    agree(Maker { client: signed_in("Ann"), id: team.ann.id }, team.star)
    expect prices_on_board() == [] and awaited(team, team.star) == ["Fay"]
  })
}

test "agreeing again does no harm, even once the quilt has an offer or is sold" {
  play(() => {
    team = collective()
    agree(team.ann, team.star)
    id = offer_from("Dot", team.star, 600)
    agree(team.ann, team.star)
    confirm_sale(team, id)
    agree(team.ann, team.star)
    expect anonymous().send(Server.board.one(team.star)).availability is :sold
  })
}

// ## At the same moment

test "makers who agree at once all count" {
  play(() => {
    team = just_listed()
    makers: List<(Maker, Price)> = [(team.ann, 300), (team.bea, 220), (team.cy, 80)]
    simulate(only: [], () => {
      _ = tasks.map_index(3, i => {
        makers[i].0.client.post_call(Server.agreeing.agree(seen(team.star, makers[i].1)))
      })

      expect prices_on_board() == [600]
    })
  })
}

test "if Ann agrees and Dot offers just as her share is lowered, it isn't for sale at that price" {
  play(() => {
    (team, dot) = (just_listed(), joined("Dot"))
    agree(team.bea, team.star)
    agree(team.cy, team.star)
    was = team.cora.send(Server.listings.one(team.star))
    lowering = Edit.of(was, listing("Evening Star", with_anns(team, 210)))
    simulate(only: [], () => {
      worked = tasks.map_index(3, i => {
        reply = match i {
          0 => team.ann.client.post_call(Server.agreeing.agree(seen(team.star, 300)))
          1 => dot.post_call(Server.buying.make_offer(team.star, 510))
          else => team.cora.post_call(Server.listings.update(team.star, lowering))
        }

        reply.status() == 200
      })

      expect worked[1] != worked[2]
      expect prices_on_board() == if worked[2] { [] } else { [600] }
    })
  })
}

// ## Through the page

test "a maker sees all the shares on a quilt's screen, and agrees to her own" with test_tabs {
  play(() => {
    (team, dot) = (just_listed(), joined("Dot"))
    agree(team.ann, team.star)
    screen = "/quilts/{team.star}"
    (bea, office, buyer) =
      (team.bea.client.open_tab(screen), team.cora.open_tab(screen), dot.open_tab(screen))
    expect bea.texts(css(".shares strong")) == ["$300", "$220", "$80"]
    expect bea.is_visible("Waiting for Bea and Cy to agree.")
    bea.click("Agree to my $220")
    expect bea.is_visible("Agree to $220 as your share of Evening Star?")
    bea.click("I agree")
    expect bea.texts(css(".shares .badge")) == ["Agreed", "Agreed"]
    expect becomes_true(5s, () => office.is_visible("Waiting for Cy to agree."))
    for tab in [bea, copy office] { expect not tab.has_text(css("main"), "Agree to my") }
    expect buyer.is_visible("This quilt isn't for sale yet.") and not buyer.is_visible("Send offer")
    expect not buyer.has_text(css("main"), "Waiting for")

    agree(team.cy, team.star)
    expect becomes_true(5s, () => buyer.is_visible("Send offer"))
    expect becomes_true(5s, () => office.count(css(".awaited")) == 0)
  })
}

test "a maker whose share changes while she's deciding is told so, and looks again" with test_tabs {
  play(() => {
    team = just_listed()
    tab = team.ann.client.open_tab("/quilts/{team.star}")
    tab.click("Agree to my $300")
    set_shares(team, with_anns(team, 210))
    wait(each(0s, 5s))
    tab.click("I agree")
    expect tab.has_text(css("body"), "Your share has changed. Look at it again before you agree.")
    expect awaited(team, team.star) == ["Ann", "Bea", "Cy"]
    wait(5s)
    tab.click("Agree to my $210")
    tab.click("I agree")
    expect awaited(team, team.star) == ["Bea", "Cy"]
  })
}

test "a coordinator takes a waiting quilt down, and it still waits when she puts it back"
    with test_tabs {
  play(() => {
    team = just_listed()
    office = team.cora.open_tab("/quilts/{team.star}")
    office.click("Take down")
    office.click("Take it down")
    expect office.is_visible("Taken down")
    office.click("Put back on the board")
    expect office.is_visible("This quilt isn't for sale yet.")
    expect office.is_visible("Waiting for Ann, Bea, and Cy to agree.")
  })
}
