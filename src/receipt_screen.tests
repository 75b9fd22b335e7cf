import test_tabs { BrowserTab, css }
import server/scenarios { anonymous, kill, start, wait }
import ./account { joined }
import ./helpers {
  answer, as_shown, cancel, collective, confirm_sale, receive, rename, retitle, sell_new, sell_star,
  undo,
}
import ./main { play }
import ./people { invited }
import ./buying
import ./paying

with scenarios, test_tabs

fn terms(tab: BrowserTab) -> List<Text> { tab.texts(css(".receipt dd")) }
fn payments(tab: BrowserTab) -> List<Text> { tab.texts(css(".receipt tbody tr")) }
fn balance(tab: BrowserTab) -> List<Text> { tab.texts(css(".balance p")) }

test "a buyer opens her receipt from My offers, and it follows her payments" {
  play(() => {
    (team, dot) = (collective(), joined("Dot"))
    sale = dot.send(Server.buying.make_offer(team.star, 510))
    answer(team.ann, sale, 90)
    wait(24h)  // So the sale's date isn't the offer's.
    confirm_sale(team, sale)
    tab = dot.open_tab("/my-offers")
    tab.click("Receipt for Evening Star")
    expect terms(tab) == ["Evening Star", "Dot", "Mar 2, 2027", "$510"]
    expect payments(tab) == [] and balance(tab) == ["$0 paid", "$510 still owed"]

    _ = receive(team, sale, 200)
    tab.close()
    wait(24h)
    later = dot.open_tab("/receipts/{sale}")
    expect balance(later) == ["$200 paid", "$310 still owed"]
    _ = receive(team, sale, 310)
    wait(5s)
    expect payments(later) == ["1 Mar 2, 2027 $200.00", "2 Mar 3, 2027 $310.00"]
    expect balance(later) == ["$510 paid", "Paid in full"]
  })
}

test "a cancelled sale keeps its receipt, and the quilt's next sale has its own" {
  play(() => {
    (team, dot) = (collective(), joined("Dot"))
    first = sell_star(team, dot)
    undo(
      team,
      team.cora.send(Server.paying.from_buyer(first, 200, "A private note")),
      "A private reason",
    )
    cancel(team, first, "A private matter")
    wait(24h)
    second = dot.send(Server.buying.make_offer(team.star, 600))
    confirm_sale(team, second)
    _ = receive(team, second, 600)

    tab = dot.open_tab("/my-offers")
    tab.click(css("li:nth-child(2) a.button"))
    expect terms(tab) == ["Evening Star", "Dot", "Mar 1, 2027", "$510"]
    expect tab.is_visible("This sale was cancelled.") and not tab.screen().contains("Paid in full")
    expect payments(tab) == ["1 Mar 1, 2027 Void $200.00"]
    expect balance(tab) == ["$0 paid", "Nothing is owed"]
    expect not tab.received_text().contains("A private")

    tab.back()
    tab.click(css("li:nth-child(1) a.button"))
    expect terms(tab) == ["Evening Star", "Dot", "Mar 2, 2027", "$600"]
    expect payments(tab) == ["2 Mar 2, 2027 $600.00"]
    expect balance(tab) == ["$600 paid", "Paid in full"] and not tab.screen().contains("cancelled")

    office = team.cora.open_tab("/offers/{first}")
    office.click("Receipt for Evening Star")
    expect office.address() == "/receipts/{first}"
  })
}

test "a coordinator opens the same receipt from the sale's screen, and others see none of it" {
  play(() => {
    (team, dot, gil) = (collective(), joined("Dot"), joined("Gil"))
    (eve, _) = invited("Eve", :coordinator)
    rival = gil.send(Server.buying.make_offer(team.star, 500))
    sale = sell_star(team, dot)
    _ = receive(team, sale, 200)
    office = eve.open_tab("/offers/{sale}")
    office.click("Receipt for Evening Star")
    expect payments(office) == ["1 Mar 1, 2027 $200.00"]
    expect office.texts(css(".receipt")) == dot.open_tab("/receipts/{sale}").texts(css(".receipt"))

    for outsider in [copy gil, copy team.ann.client, anonymous()] {
      tab = outsider.open_tab("/receipts/{sale}")
      expect tab.count(css(".receipt")) == 0 and not tab.received_text().contains("Evening Star")
    }

    for tab in [
      gil.open_tab("/my-offers"),
      eve.open_tab("/offers/{rival}"),
      team.ann.client.open_tab("/offers/{sale}"),
    ] {
      expect tab.is_visible("Evening Star") and not tab.is_visible("Receipt for Evening Star")
    }
  })
}

test "a receipt has all its payments on one page, and prints with no menu or button" {
  play(() => {
    (team, dot) = (collective(), joined("Dot"))
    sale = sell_star(team, dot)
    for _ in 0..30 { _ = receive(team, sale, 5) }
    tab = dot.open_tab("/receipts/{sale}")
    expect tab.is_visible("Print") and tab.is_visible("My offers")
    tab.set_printing(true)
    expect tab.texts(css("a, button, nav")) == []
    expect payments(tab) == List.filled_by(30, i => "{i + 1} Mar 1, 2027 $5.00")
    expect balance(tab) == ["$150 paid", "$360 still owed"]
  })
}

test "the largest amounts fit on a phone" {
  play(() => {
    (team, dot) = (collective(), joined("Dot"))
    sale = sell_new(team, dot, "Geese", [(team.ann, 1_000_000)])
    undo(team, receive(team, sale, 1_000_000))
    tab = dot.open_tab("/receipts/{sale}")
    tab.resize(390, 800)
    expect payments(tab) == ["1 Mar 1, 2027 Void $1,000,000.00"]
    (amount, margin) = (tab.bounding_box(css("del")), tab.bounding_box(css(".balance")))
    expect amount.x + amount.width < margin.x + margin.width + 1
  })
}

test "a receipt keeps the name and the title of its sale, while other screens have today's" {
  play(() => {
    (team, dot) = (collective(), joined("Dot"))
    first = sell_star(team, dot)
    rename(dot, "Someone Else")
    retitle(team, team.star, "Morning Star")
    for _ in 0..2 {
      for client in [copy dot, copy team.cora] {
        expect terms(client.open_tab("/receipts/{first}"))[..2] == ["Evening Star", "Dot"]
      }

      kill()
      start([])
    }

    expect dot.open_tab("/").texts(css("h3")) == ["Morning Star"]
    expect team.cora.open_tab("/offers/{first}").is_visible("Someone Else offered $510")

    cancel(team, first)
    second = dot.send(Server.buying.make_offer(team.star, 600))
    confirm_sale(team, second)
    expect terms(dot.open_tab("/receipts/{first}"))[..2] == ["Evening Star", "Dot"]
    expect terms(dot.open_tab("/receipts/{second}"))[..2] == ["Morning Star", "Someone Else"]
  })
}
