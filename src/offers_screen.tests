// The lists of offers that makers and the coordinator work from.
import test_tabs { BrowserTab, css }
import server/scenarios { becomes_true, wait }
import ./account { joined }
import ./helpers {
  answer, as_shown, collective, decline_offer, maker, offer_from, on_board, statuses,
}
import ./main { play }
import ./offers
import ./buying

with scenarios, test_tabs

fn terms_under(tab: BrowserTab, heading: Str) -> List<Text> {
  tab.texts(css("section[aria-label='{heading}'] .terms"))
}

test "it's a maker's turn until she answers, and the coordinator's once there's a decision to make" {
  play(() => {
    (team, di) = (collective(), maker("Di"))
    geese = on_board(team.cora, "Geese", [(di, 200)])
    covered = offer_from("pat", team.star, 510)
    _ = offer_from("quinn", team.star, 450)
    short = offer_from("rae", geese, 100)
    _ = offer_from("sam", team.star, 600)
    answer(team.ann, covered, 90)
    answer(di, short, 10)

    ann = team.ann.client.open_tab("/offers")
    expect terms_under(ann, "Your turn") == ["quinn offered $450 of $600"]
    expect terms_under(ann, "Waiting for others")
      == ["pat offered $510 of $600", "sam offered $600 of $600"]
    expect ann.texts(css("nav .badge")) == ["1"]

    office = team.cora.open_tab("/offers")
    expect terms_under(office, "Your turn")
      == ["pat offered $510 of $600", "rae offered $100 of $200", "sam offered $600 of $600"]
    expect office.texts(css(".cards .badge"))
      == ["Ready to confirm", "Falls short", "Ready to confirm", "Waiting for makers"]
    expect office.is_visible("1 of 3 answered · Open until Mar 8")
    expect office.texts(css("nav .badge")) == ["3"]
  })
}

test "a closed or lapsed offer moves to the past ones, of which a maker sees only her own quilts'" {
  play(() => {
    (team, di) = (collective(), maker("Di"))
    _ = offer_from("pat", team.star, 450)
    wait(168h)
    declined = offer_from("quinn", team.star, 300.50)
    decline_offer(team, declined)

    tab = team.bea.client.open_tab("/offers")
    expect tab.is_visible("There are no open offers. New ones will appear here.")
    expect tab.texts(css("tbody td:nth-child(4)")) == ["$300.50", "$450"]
    expect tab.texts(css("tbody .badge")) == ["Declined", "Lapsed"]
    expect di.client.send(Server.offers.past()).is_empty()
    expect joined("rae").open_tab("/offers").is_visible("That's only for the collective.")
  })
}

test "a coordinator sees a quilt's open offers on its screen, takes it down, and puts it back" {
  play(() => {
    (team, pat) = (collective(), joined("pat"))
    _ = pat.send(Server.buying.make_offer(team.star, 510))
    (office, buyer) = (team.cora.open_tab("/quilts/{team.star}"), pat.open_tab("/"))
    expect office.texts(css(".quilt-offers a")) == ["$510 from pat"]
    office.click("Take down")
    office.click("Take it down")
    expect not office.is_visible("$510 from pat") and statuses(pat) == [:taken_down]
    expect becomes_true(5s, () => buyer.is_visible("There are no quilts for sale just now."))
    office.click("Put back on the board")
    expect becomes_true(5s, () => buyer.texts(css(".caption h3")) == ["Evening Star"])
  })
}
