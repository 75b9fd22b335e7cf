import test_tabs { BrowserTab, css, role }
import server/scenarios { anonymous }
import ./account { joined }
import ./buying
import ./helpers { Maker, agree, collective, listing, on_board, pieced, statuses }
import ./main { play }
import ./board
import ./books
import ./people { invited }

with scenarios

test "a quilt's asking price is the total of its shares, and follows a correction" {
  play(() => {
    team = collective()
    expect anonymous().send(Server.board.list()).map(quilt => quilt.price) == [600]

    was = team.cora.send(Server.listings.one(team.star))
    corrected = listing("Morning Star", [pieced(team.ann, 310.25), pieced(team.cy, 80.50)])
    _ = team.cora.send(Server.listings.update(team.star, Edit.of(was, corrected)))
    for by in [copy team.ann, copy team.cy] { agree(by, team.star) }
    [quilt] = anonymous().send(Server.board.list()) else panic("there's one quilt")
    expect quilt.description.title == "Morning Star" and quilt.price == 390.75

    // A second form that began from the old listing doesn't undo that.
    late = Server.listings.update(team.star, Edit.of(was, listing("Star", was.shares)))
    expect team.cora.send(late) fails e and e.code == "changed_elsewhere"
  })
}

test "a listing that makes no sense is refused, with the reason" {
  play(() => {
    team = collective()
    (client, id) = invited("Pat")
    mistakes: List<(List<ShareLine>, Text)> = [
      (
        [pieced(team.ann, 50), pieced(team.ann, 20)],
        "List each maker once, and no more than 50 of them.",
      ),
      ([], "Add at least one maker."),
      ([pieced(Maker { client, id }, 50)], "Pat is a buyer, and only a maker can have a share."),
      (
        [ShareLine { maker_id: team.ann.id, amount: 50 }],
        "Say whether Ann pieced, quilted or bound it.",
      ),
      (
        [ShareLine { maker_id: "nobody", amount: 50 }],
        "One of those makers no longer has an account.",
      ),
      (
        [pieced(team.ann, 1_000_000), pieced(team.bea, 0.01)],
        "The shares can't add up to more than $1,000,000.",
      ),
    ]

    for (lines, reason) in mistakes {
      expect team.cora.send(Server.listings.add(listing("Oops", lines))) fails e
        and e.message == reason
    }
  })
}

test "neither a maker nor a buyer can list a quilt, or open or change a listing" {
  play(() => {
    team = collective()
    was = team.cora.send(Server.listings.one(team.star))
    greedy = listing("Mine", [pieced(team.ann, 900)])
    for client in [copy team.ann.client, joined("pat")] {
      expect client.send(Server.listings.add(greedy)) fails e and e.kind is :forbidden
      expect client.send(Server.listings.one(team.star)) fails e and e.kind is :forbidden
      expect client.send(Server.listings.update(team.star, Edit.of(was, greedy))) fails e
        and e.kind is :forbidden
    }
  })
}

test "taking a quilt down hides it and closes its offers, which putting it back doesn't reopen" {
  play(() => {
    (team, pat) = (collective(), joined("pat"))
    _ = pat.send(Server.buying.make_offer(team.star, 510))
    team.cora.send(Server.listings.take_down(team.star))
    expect pat.send(Server.board.list()).is_empty()
      and team.cora.send(Server.board.list()).size == 1
    expect pat.send(Server.buying.make_offer(team.star, 600)) fails e
      and e.message == "That quilt has been taken down."
    team.cora.send(Server.listings.put_back(team.star))
    expect pat.send(Server.board.list()).size == 1 and statuses(pat) == [:taken_down]
  })
}

test "taking a quilt down leaves the offers on other quilts open" {
  play(() => {
    (team, pat) = (collective(), joined("pat"))
    geese = on_board(team.cora, "Geese", [(team.ann, 200)])
    _ = pat.send(Server.buying.make_offer(geese, 150))
    team.cora.send(Server.listings.take_down(team.star))
    expect statuses(pat) == [:open]
  })
}

// ## Through the page

fn add_share(tab: BrowserTab, name: Str, work: Str, amount: Str) {
  tab.type("Add a maker", name)
  tab.click(role(:option, name))
  tab.click("{name} {work} it")
  tab.type("{name}'s share", amount)
}

test "a coordinator lists a quilt, and is helped past her mistakes" with test_tabs {
  play(() => {
    tab = collective().cora.open_tab("/")
    tab.click("List a quilt")
    tab.type("Title", "Harvest Geese")
    tab.type("Width in inches", "72")
    tab.type("Length in inches", "90")
    tab.type("Pattern", "Flying Geese")
    tab.click("Ask the makers to agree")
    expect tab.is_visible("Add at least one maker.")

    add_share(tab, "Bea", "pieced", "410.50")
    add_share(tab, "Cy", "bound", "0")
    tab.click("Ask the makers to agree")
    expect tab.is_visible("Enter an amount from $0.01 to $1,000,000.")
    tab.type("Cy's share", "60")
    tab.click("Bea quilted it")
    expect tab.texts(css("output")) == ["$470.50"]

    tab.click("Ask the makers to agree")
    expect tab.is_visible("Flying Geese · 72 × 90 in") and tab.texts(css(".price")) == ["$470.50"]
    expect tab.texts(css(".shares small")) == ["Pieced and quilted", "Bound"]
  })
}

test "a coordinator replaces one of a quilt's makers with herself" with test_tabs {
  play(() => {
    team = collective()
    tab = team.cora.open_tab("/quilts/{team.star}")
    tab.click("Edit")
    tab.click("Remove Bea")
    add_share(tab, "Coordinator", "quilted", "200")
    tab.click("Save")
    expect tab.texts(css(".shares strong")) == ["$300", "$80", "$200"]
    expect tab.texts(css(".price")) == ["$580"]
    expect team.bea.client.send(Server.books.of_quilt(team.star)) is none
  })
}

test "a title, a story and a width are taken up to their limits, and refused past them"
    with test_tabs {
  set_time_limit(2m)
  (title, story, inches) = (
    "Enter a title of up to 80 characters.",
    "Keep the story to 2,000 characters.",
    "Enter a whole number of inches, from 1 to 300.",
  )
  cases: List<(Text, Text, Text?)> = [
    ("Title", "T".repeat(80), none),
    ("Title", "T".repeat(81), title),
    ("Its story", "s".repeat(2_000), none),
    ("Its story", "s".repeat(2_001), story),
    ("Width in inches", "0", inches),
    ("Width in inches", "1", none),
    ("Width in inches", "300", none),
    ("Width in inches", "301", inches),
  ]
  (field, typed, refusal) = cases[each(0..8)]
  play(() => {
    team = collective()
    tab = team.cora.open_tab("/new-quilt")
    tab.type("Title", "Geese")
    tab.type("Width in inches", "72")
    tab.type("Length in inches", "90")
    add_share(tab, "Bea", "pieced", "200")
    tab.type(field, typed)
    tab.click("Ask the makers to agree")
    if refusal is some(words) { expect tab.is_visible(words) }
    expect team.cora.send(Server.board.list()).size == if refusal is none { 2 } else { 1 }
  })
}

test "a share says each job that its maker did" with test_tabs {
  play(() => {
    team = collective()
    id = team.cora.send(Server.listings.add(listing("Geese", [
      ShareLine { maker_id: team.ann.id, amount: 90, pieced: true, quilted: true, bound: true },
      ShareLine { maker_id: team.bea.id, amount: 60, pieced: true, bound: true },
      ShareLine { maker_id: team.cy.id, amount: 50, quilted: true, bound: true },
    ])))
    expect team.cora.open_tab("/quilts/{id}").texts(css(".shares small"))
      == ["Pieced, quilted and bound", "Pieced and bound", "Quilted and bound"]
  })
}
