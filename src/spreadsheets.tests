// The files that Sales and Payments download, to the byte.
import csv
import test_tabs
import server/scenarios { TestClient }
import ./account { joined }
import ./helpers { Collective, collective, pay, receive, rename, retitle, sell_star, undo }
import ./main { play }
import ./paying

with scenarios, test_tabs

fn downloaded(client: TestClient, path: Str) -> List<u8> {
  tab = client.open_tab(path)
  tab.click("Download")
  tab.downloads().last()?.body else panic("nothing was downloaded")
}

fn sheet(lines: [Str]) -> List<u8> { concat(["\u{feff}{lines.join("\r\n")}\r\n"]) }

// Dot has paid in full. Cy, who now has an accent and a comma in her name, has had her $20.
fn after_paying_zoe() -> Collective {
  team = collective()
  sale = sell_star(team, joined("Dot"))
  _ = receive(team, sale, 510)
  rename(team.cy.client, "Zoë, Jr.")
  _ = pay(team, team.cy, [sale])
  team
}

test "the spreadsheet of Sales has Excel's mark, Windows line endings, and a name in one cell" {
  play(() => {
    expect downloaded(after_paying_zoe().cora, "/sales") == sheet([
      "Quilt,Maker,Sold,Sale price,Listed share,Given up,Final share,State",
      "Evening Star,Ann,2027-03-01,510.00,300.00,30.00,270.00,Due",
      "Evening Star,Bea,2027-03-01,510.00,220.00,0.00,220.00,Due",
      `Evening Star,"Zoë, Jr.",2027-03-01,510.00,80.00,60.00,20.00,Paid`,
    ])
  })
}

test "so has the spreadsheet of Payments, and a maker's is the same but for the Number column" {
  play(() => {
    team = after_paying_zoe()
    headings = "Recorded,Kind,From or to,For,Amount,Received,Paid out,Recorded by,Note,Voided,Voided by,Reason"
    to_zoe = `2027-03-01,To a maker,"Zoë, Jr.",Evening Star,20.00,,20.00,Coordinator,,,,`
    expect downloaded(team.cora, "/payments") == sheet([
      "{headings},Number",
      "{to_zoe},",
      "2027-03-01,From a buyer,Dot,Evening Star,510.00,510.00,,Coordinator,,,,,1",
    ])
    expect downloaded(team.cy.client, "/payments") == sheet([headings, to_zoe])
  })
}

fn first_row(client: TestClient, path: Str) -> Text {
  csv.rows(downloaded(client, path).utf8_lossy(), ',')[1].join("|")
}

test "a name, a title, a note or a reason that looks like a number is marked as words" {
  play(() => {
    team = collective()
    sale = sell_star(team, joined("007"))
    rename(team.cora, "01")
    rename(team.ann.client, "02")
    retitle(team, team.star, "03")
    undo(team, team.cora.send(Server.paying.from_buyer(sale, 510, "04")), "05")
    expect first_row(team.cora, "/sales")
      == "'03|'02|2027-03-01|510.00|300.00|30.00|270.00|Awaiting buyer"
    expect first_row(team.cora, "/payments")
      == "2027-03-01|From a buyer|'007|'03|510.00|||'01|'04|2027-03-01|'01|'05|1"
  })
}
