import test_tabs { css, open_tab }
import server/scenarios { anonymous }
import ./account { joined }
import ./helpers { collective, maker, on_board }
import ./main { play }
import ./books

test "a visitor finds a new server's board empty" with scenarios, test_tabs {
  play(() => {
    expect open_tab("/").is_visible("There are no quilts for sale just now.")
  })
}

test "the board shows each quilt's size and price, newest first" with scenarios, test_tabs {
  play(() => {
    team = collective()
    _ = on_board(team.cora, "Geese", [(team.bea, 1_250.50)])
    tab = open_tab("/")
    expect tab.texts(css(".caption h3")) == ["Geese", "Evening Star"]
    expect tab.texts(css(".caption strong")) == ["$1,250.50", "$600"]
    tab.click("Evening Star")
    expect tab.is_visible("Ohio Star · 60 × 80 in") and tab.texts(css(".price")) == ["$600"]
    expect tab.count(css(".sketch g")) == 4 * 5
  })
}

test "only a quilt's own makers and the coordinator see its shares" with scenarios, test_tabs {
  play(() => {
    team = collective()
    for insider in [copy team.cora, copy team.cy.client] {
      tab = insider.open_tab("/quilts/{team.star}")
      expect tab.texts(css(".shares small")) == ["Pieced", "Quilted", "Bound"]
      expect tab.texts(css(".shares strong")) == ["$300", "$220", "$80"]
    }

    for outsider in [anonymous(), joined("pat"), maker("Di").client] {
      expect outsider.send(Server.books.of_quilt(team.star)) is none
    }

    expect not open_tab("/quilts/{team.star}", browser: "visitor").is_visible("Shares")
  })
}
