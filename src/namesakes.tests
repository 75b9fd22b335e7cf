// How a coordinator tells apart two makers whose names read the same.
import calls { Edit }
import csv
import test_tabs { css }
import server/scenarios
import ./account { UserName, joined }
import ./helpers { Collective, answer, collective, listing, offer_from, pieced, receive, sell_star }
import ./main { play }
import ./listings

with scenarios, test_tabs

const ann = "Ann (ann@example.com)"

fn rename_bea(team: Collective, name: UserName) {
  _ = team.bea.client.send(Server.account.rename(Edit.of("Bea", name)))
}

test "a character that doesn't show doesn't hide a namesake from whoever writes the checks" {
  name: UserName = each("Ann\u{200b}", "An\u{ad}n", "Ann\u{2060}")
  play(() => {
    team = collective()
    _ = receive(team, sell_star(team, joined("Dot")), 510)
    rename_bea(team, name)
    bea: Text = "{name} (bea@example.com)"
    office = team.cora.open_tab("/payments")
    expect office.texts(css(".due .who, .due strong")) == [ann, "$270", bea, "$220", "Cy", "$20"]

    office.visit("/sales")
    expect office.texts(css("tbody td:nth-child(2)")) == [ann, bea, "Cy"]
    office.click("Download")
    expect csv.rows(office.downloads()[0].text(), ',')[1..].map(row => row[1]) == [ann, bea, "Cy"]

    office.visit("/new-quilt")
    office.type("Add a maker", "example.com")
    expect office.texts(css("[role=option]")) == [ann, bea]
  })
}

test "a coordinator sees namesakes' addresses on an offer, a quilt and Waiting, and a maker doesn't" {
  play(() => {
    team = collective()
    id = offer_from("Dot", team.star, 510)
    answer(team.ann, id, 40)
    answer(team.cy, id, 80)
    rename_bea(team, "Ann")
    bea = "Ann (bea@example.com)"
    office = team.cora.open_tab("/offers/{id}")
    expect office.texts(css(".maker > div > div")) == [ann, bea, "Cy"]
    expect office.has_text(css(".advice"), "There's no answer yet from {bea}.")
    office.click("Confirm the sale")
    expect office.has_text(css("dialog"), "will owe {ann} $270, {bea} $220, and Cy $20.")

    office.visit("/quilts/{team.star}")
    expect office.texts(css(".shares li > div")) == ["{ann} Pieced", "{bea} Quilted", "Cy Bound"]

    geese = listing("Geese", [pieced(team.ann, 100), pieced(team.bea, 50)])
    _ = team.cora.send(Server.listings.add(geese))
    office.visit("/waiting")
    expect office.texts(css(".awaited")) == ["Waiting for {ann} and {bea} to agree."]
    expect office.texts(css(".shares li > div")) == ["{ann} Pieced", "{bea} Pieced"]

    cys = team.cy.client.open_tab("/offers/{id}")
    expect cys.texts(css(".maker > div > div")) == ["Ann", "Ann", "Cy (you)"]
    cys.visit("/quilts/{team.star}")
    expect cys.texts(css(".shares li > div")) == ["Ann Pieced", "Ann Quilted", "Cy Bound"]
    expect not cys.received_text().contains("@example.com")
  })
}
