// How a coordinator tells apart two people whose names read the same.
import csv
import test_tabs { css }
import unicode
import server/scenarios { wait }
import ./account { UserName, joined }
import ./cancelling
import ./helpers {
  Collective, Maker, answer, collective, confirm_sale, every_screen, listing, maker, offer_for_star,
  offer_from, on_board, pay, pieced, receive, rename, sell_new, sell_star, undo,
}
import ./main { play }
import ./people { invited }
import ./listings

with scenarios, test_tabs

const ann = "Ann (ann@example.com)"

// ## Which names read the same

fn maker_called(name: Str, id: Str) -> Contact { Contact { id, name, email: "{id}@example.com" } }

// Unicode's own lists, and three symbols that are drawn as nothing.
fn unseen_characters() -> List<Char> {
  List.filled_by(0x110000, code => code).filter_map(code => Char.of(code)).filter(it => {
    unicode.is_default_ignorable(it)
      or it.is_space()
      or unicode.category(it) is :control | :format
      or it is '\u{2800}' | '\u{fffc}' | '\u{1d159}'
  })
}

test "no character that doesn't show makes a name different, wherever it's put" {
  (start, end) = each(("", "Zoé"), ("Z", "oé"), ("Zoe", "\u{301}"), ("Zoé", ""))
  for unseen in unseen_characters() {
    name: Text = "{start}{unseen}{end}"
    everyone = [maker_called("Zoé", "zoe"), maker_called(name, "bea"), maker_called("Zoe", "cy")]
    expect told_apart(everyone).by_id.values()
      == ["Zoé (zoe@example.com)", "{name} (bea@example.com)", "Zoe"]
  }
}

test "someone whose name doesn't show at all goes by her address" {
  expect told_apart([maker_called("\u{200b}", "bea")]).by_id.values()
    == ["\u{200b} (bea@example.com)"]
}

// ## Listing a quilt, and paying its makers

test "two makers who have the same name are told apart by their addresses" {
  play(() => {
    team = collective()
    _ = invited("Pat")
    team.cora.send(Server.people.invite("Ann", "ann.lee@example.com", :maker))
    office = team.cora.open_tab("/new-quilt")
    office.click("Add a maker")
    office.press("down")
    expect office.texts(css("[role=option]"))
      == ["Ann (ann.lee@example.com)", "Ann (ann@example.com)", "Bea", "Coordinator", "Cy"]
  })
}

test "two makers who have the same name aren't paid as one" {
  play(() => {
    team = collective()
    _ = sell_star(team, joined("Dot"))
    _ = sell_new(team, joined("Gil"), "Geese", [(team.ann, 200)])
    rename(team.bea.client, "Cy")
    tab = team.cora.open_tab("/sales")
    tab.type("Search", "Cy")
    wait(1s)
    tab.click("Download")
    expect csv.rows(tab.downloads()[0].text(), ',')[1..].map(row => "{row[1]}: {row[6]}")
      == ["Cy (bea@example.com): 220.00", "Cy (cy@example.com): 20.00"]
  })
}

// A reader can't see case or spacing, and a spreadsheet's sums ignore case too.
fn are_told_apart(shown: [Text]) -> Bool {
  Set.of(shown.map(name => name.lower_ascii().replace(" ", ""))).size == shown.size
}

test "whatever makers call themselves, the coordinator can tell whom she lists and whom she pays" {
  typed: List<UserName> = ["Di", "Cy Lee", "cy lee", "Cy  Lee ", "Cy Lee (cy@example.com)"]
  (anns, beas) = (typed[each(0..5)], typed[each(0..5)])
  play(() => {
    team = collective()
    id = offer_from("pat", team.star, 510)
    answer(team.ann, id, 90)
    confirm_sale(team, id)
    rename(team.ann.client, anns)
    rename(team.bea.client, beas)
    rename(team.cy.client, "Cy Lee")
    expect are_told_apart(team.cora.send(Server.namesakes.names(:makers)).by_id.values())

    tab = team.cora.open_tab("/sales")
    tab.click("Download")
    payees = csv.rows(tab.downloads()[0].text(), ',')[1..].map(row => row[1])
    expect are_told_apart(payees)
    expect are_told_apart(tab.texts(css("tbody td:nth-child(2)")))

    tab.click("Filter by Maker")
    tab.click(payees[2])
    expect tab.texts(css(".stats dd")) == ["1", "$80", "$0", "$80", "$80", "$0", "$0"]
  })
}

test "people who have the same name are told apart in the spreadsheet of payments" {
  play(() => {
    team = collective()
    sale = sell_star(team, joined("Dot"))
    _ = receive(team, sale, 200)
    _ = receive(team, sale, 310)
    _ = pay(team, team.ann, [sale])
    rename(team.ann.client, "dot")
    office = team.cora.open_tab("/payments")
    office.click("Download")
    expect csv.rows(office.downloads()[0].text(), ',').map(row => "{row[2]}|{row[5]}|{row[6]}") == [
      "From or to|Received|Paid out",
      "dot (ann@example.com)||270.00",
      "Dot (dot@example.com)|310.00|",
      "Dot (dot@example.com)|200.00|",
    ]
  })
}

test "a character that doesn't show doesn't hide a namesake from whoever writes the checks" {
  name: UserName = each("Ann\u{200b}", "An\u{ad}n", "Ann\u{2060}")
  play(() => {
    team = collective()
    _ = receive(team, sell_star(team, joined("Dot")), 510)
    rename(team.bea.client, name)
    bea: Text = "{name} (bea@example.com)"
    office = team.cora.open_tab("/payments")
    expect office.texts(css(".due .who, .due strong")) == [ann, "$270", bea, "$220", "Cy", "$20"]

    office.visit("/sales")
    expect office.texts(css("tbody td:nth-child(2)")) == [ann, bea, "Cy"]
    office.click("Download")
    expect csv.rows(office.downloads()[0].text(), ',')[1..].map(row => row[1]) == [ann, bea, "Cy"]

    office.visit("/new-quilt")
    office.type("Add a maker", "example.com")
    expect office.texts(css("[role=option]")) == [ann, bea]
  })
}

test "a buyer who takes a maker's name is told from her in Payments, and isn't compared in Sales" {
  play(() => {
    (team, dot) = (collective(), joined("Dot"))
    _ = receive(team, sell_star(team, dot), 510)
    rename(dot, "Ann")
    office = team.cora.open_tab("/payments")
    expect office.texts(css(".due .who, .due strong"))[..2] == [ann, "$270"]
    expect office.is_visible("From Ann (dot@example.com)")

    office.visit("/sales")
    expect office.texts(css("tbody td:nth-child(2)")) == ["Ann", "Bea", "Cy"]
    office.visit("/new-quilt")
    office.type("Add a maker", "Ann")
    expect office.texts(css("[role=option]")) == ["Ann"]
  })
}

// ## The other screens

test "a coordinator sees namesakes' addresses on an offer, a quilt and Waiting, and a maker doesn't" {
  play(() => {
    team = collective()
    id = offer_for_star(team, joined("Dot"))
    rename(team.bea.client, "Ann")
    bea = "Ann (bea@example.com)"
    office = team.cora.open_tab("/offers/{id}")
    expect office.texts(css(".maker > div > div")) == [ann, bea, "Cy"]
    expect office.has_text(css(".advice"), "There's no answer yet from {bea}.")
    office.click("Confirm the sale")
    expect office.has_text(css("dialog"), "will owe {ann} $270, {bea} $220, and Cy $20.")

    office.visit("/quilts/{team.star}")
    expect office.texts(css(".shares li > div")) == ["{ann} Pieced", "{bea} Quilted", "Cy Bound"]

    geese = listing("Geese", [pieced(team.ann, 100), pieced(team.bea, 50)])
    _ = team.cora.send(Server.listings.add(geese))
    office.visit("/waiting")
    expect office.texts(css(".awaited")) == ["Waiting for {ann} and {bea} to agree."]
    expect office.texts(css(".shares li > div")) == ["{ann} Pieced", "{bea} Pieced"]

    cys = team.cy.client.open_tab("/offers/{id}")
    expect cys.texts(css(".maker > div > div")) == ["Ann", "Ann", "Cy (you)"]
    cys.visit("/quilts/{team.star}")
    expect cys.texts(css(".shares li > div")) == ["Ann Pieced", "Ann Quilted", "Cy Bound"]
    expect not cys.received_text().contains("@example.com")
  })
}

// One Ann is a coordinator too, so that she's named for what she has recorded and cancelled.
test "no screen names a namesake to a coordinator without her address, or gives a maker one" {
  set_time_limit(5m)
  play(() => {
    (client, id) = invited("Eve", :coordinator)
    (team, dot, eve) = (collective(), joined("Dot"), Maker { client, id })
    cancelled = sell_star(team, dot)
    eve.client.send(Server.cancelling.cancel_sale(cancelled, "Never paid"))
    answer(team.ann, offer_from("Gil", team.star, 510), 90)
    geese = sell_new(team, dot, "Geese", [(team.ann, 100), (eve, 50), (team.cy, 20)])
    _ = receive(team, geese, 170)
    undo(Collective { ..team, cora: eve.client }, pay(team, team.ann, [geese]))
    waiting = listing("Cabin", [pieced(team.ann, 100), pieced(eve, 50), pieced(team.cy, 20)])
    _ = team.cora.send(Server.listings.add(waiting))
    rename(eve.client, "Ann")

    (office, cys) = (team.cora.open_tab("/"), team.cy.client.open_tab("/"))
    for path in every_screen(team) {
      cys.visit(path)
      if path == "/people" { continue }  // It has a column of addresses.
      office.visit(path)
      rest = office.texts(css("main"))[0].replace(ann, "").replace("Ann (eve@example.com)", "")
      expect not rest.contains("Ann")
    }

    expect not cys.received_text().contains("@example.com")
  })
}

test "a long address pushes nothing off the screen" {
  width = each(390, 1280)
  play(() => {
    (long, team) = (maker("annabelle.featherstonehaugh.quilts"), collective())
    rename(long.client, "Ann")
    id = offer_from("Dot", on_board(team.cora, "Geese", [(team.ann, 300), (long, 300)]), 510)
    answer(team.ann, id, 90)
    _ = team.cora.send(Server.listings.add(listing("Cabin", [pieced(long, 50)])))
    office = team.cora.open_tab("/waiting")
    office.resize(width, 800)
    expect not office.overflows_horizontally(css(".awaited"))
    office.visit("/offers/{id}")
    for part in [".advice", ".breakdown"] { expect not office.overflows_horizontally(css(part)) }
    office.click("Confirm the sale")
    expect not office.overflows_horizontally(css("dialog"))
  })
}
