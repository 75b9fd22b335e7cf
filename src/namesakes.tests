// How a coordinator tells apart two makers whose names read the same.
import csv
import test_tabs { css }
import server/scenarios
import ./account { UserName, joined }
import ./helpers {
  Collective, Maker, answer, collective, every_screen, listing, maker, offer_for_star, offer_from,
  on_board, pay, pieced, receive, rename, sell_new, sell_star, undo,
}
import ./main { play }
import ./people { invited }
import ./deciding
import ./listings

with scenarios, test_tabs

const ann = "Ann (ann@example.com)"

test "a character that doesn't show doesn't hide a namesake from whoever writes the checks" {
  name: UserName = each("Ann\u{200b}", "An\u{ad}n", "Ann\u{2060}")
  play(() => {
    team = collective()
    _ = receive(team, sell_star(team, joined("Dot")), 510)
    rename(team.bea.client, name)
    bea: Text = "{name} (bea@example.com)"
    office = team.cora.open_tab("/payments")
    expect office.texts(css(".due .who, .due strong")) == [ann, "$270", bea, "$220", "Cy", "$20"]

    office.visit("/sales")
    expect office.texts(css("tbody td:nth-child(2)")) == [ann, bea, "Cy"]
    office.click("Download")
    expect csv.rows(office.downloads()[0].text(), ',')[1..].map(row => row[1]) == [ann, bea, "Cy"]

    office.visit("/new-quilt")
    office.type("Add a maker", "example.com")
    expect office.texts(css("[role=option]")) == [ann, bea]
  })
}

test "a coordinator sees namesakes' addresses on an offer, a quilt and Waiting, and a maker doesn't" {
  play(() => {
    team = collective()
    id = offer_for_star(team, joined("Dot"))
    rename(team.bea.client, "Ann")
    bea = "Ann (bea@example.com)"
    office = team.cora.open_tab("/offers/{id}")
    expect office.texts(css(".maker > div > div")) == [ann, bea, "Cy"]
    expect office.has_text(css(".advice"), "There's no answer yet from {bea}.")
    office.click("Confirm the sale")
    expect office.has_text(css("dialog"), "will owe {ann} $270, {bea} $220, and Cy $20.")

    office.visit("/quilts/{team.star}")
    expect office.texts(css(".shares li > div")) == ["{ann} Pieced", "{bea} Quilted", "Cy Bound"]

    geese = listing("Geese", [pieced(team.ann, 100), pieced(team.bea, 50)])
    _ = team.cora.send(Server.listings.add(geese))
    office.visit("/waiting")
    expect office.texts(css(".awaited")) == ["Waiting for {ann} and {bea} to agree."]
    expect office.texts(css(".shares li > div")) == ["{ann} Pieced", "{bea} Pieced"]

    cys = team.cy.client.open_tab("/offers/{id}")
    expect cys.texts(css(".maker > div > div")) == ["Ann", "Ann", "Cy (you)"]
    cys.visit("/quilts/{team.star}")
    expect cys.texts(css(".shares li > div")) == ["Ann Pieced", "Ann Quilted", "Cy Bound"]
    expect not cys.received_text().contains("@example.com")
  })
}

test "a buyer who takes a maker's name is told from her in Payments, and isn't compared in Sales" {
  play(() => {
    (team, dot) = (collective(), joined("Dot"))
    _ = receive(team, sell_star(team, dot), 510)
    rename(dot, "Ann")
    office = team.cora.open_tab("/payments")
    expect office.texts(css(".due .who, .due strong"))[..2] == [ann, "$270"]
    expect office.is_visible("From Ann (dot@example.com)")

    office.visit("/sales")
    expect office.texts(css("tbody td:nth-child(2)")) == ["Ann", "Bea", "Cy"]
    office.visit("/new-quilt")
    office.type("Add a maker", "Ann")
    expect office.texts(css("[role=option]")) == ["Ann"]
  })
}

// One Ann is a coordinator too, so that she's named for what she has recorded and cancelled.
test "no screen names a namesake to a coordinator without her address, or gives a maker one" {
  set_time_limit(5m)
  play(() => {
    (client, id) = invited("Eve", :coordinator)
    (team, dot, eve) = (collective(), joined("Dot"), Maker { client, id })
    cancelled = sell_star(team, dot)
    eve.client.send(Server.deciding.cancel_sale(cancelled, "Never paid"))
    answer(team.ann, offer_from("Gil", team.star, 510), 90)
    geese = sell_new(team, dot, "Geese", [(team.ann, 100), (eve, 50), (team.cy, 20)])
    _ = receive(team, geese, 170)
    undo(Collective { ..team, cora: eve.client }, pay(team, team.ann, [geese]))
    waiting = listing("Cabin", [pieced(team.ann, 100), pieced(eve, 50), pieced(team.cy, 20)])
    _ = team.cora.send(Server.listings.add(waiting))
    rename(eve.client, "Ann")

    (office, cys) = (team.cora.open_tab("/"), team.cy.client.open_tab("/"))
    for path in every_screen(team) {
      cys.visit(path)
      if path == "/people" { continue }  // It has a column of addresses.
      office.visit(path)
      rest = office.texts(css("main"))[0].replace(ann, "").replace("Ann (eve@example.com)", "")
      expect not rest.contains("Ann")
    }

    expect not cys.received_text().contains("@example.com")
  })
}

test "a long address pushes nothing off the screen" {
  width = each(390, 1280)
  play(() => {
    (long, team) = (maker("annabelle.featherstonehaugh.quilts"), collective())
    rename(long.client, "Ann")
    id = offer_from("Dot", on_board(team.cora, "Geese", [(team.ann, 300), (long, 300)]), 510)
    answer(team.ann, id, 90)
    _ = team.cora.send(Server.listings.add(listing("Cabin", [pieced(long, 50)])))
    office = team.cora.open_tab("/waiting")
    office.resize(width, 800)
    expect not office.overflows_horizontally(css(".awaited"))
    office.visit("/offers/{id}")
    for part in [".advice", ".breakdown"] { expect not office.overflows_horizontally(css(part)) }
    office.click("Confirm the sale")
    expect not office.overflows_horizontally(css("dialog"))
  })
}
