// Where makers and coordinators find the quilts that are waiting.
import test_tabs { BrowserTab, css, open_tab }
import server/scenarios { becomes_true }
import ./account { joined, sign_in_by_form }
import ./helpers { agree, just_listed, listing, maker, on_board, pieced }
import ./main { play }
import ./listings

with scenarios, test_tabs

fn under(tab: BrowserTab, heading: Str, part: Str) -> List<Text> {
  tab.texts(css("section[aria-label='{heading}'] {part}"))
}

test "a maker finds her own waiting quilts, with those that need her first, and agrees there" {
  play(() => {
    (team, di) = (just_listed(), maker("Di"))
    [geese, dropped, _] = [
      listing("Geese", [pieced(team.ann, 50), pieced(di, 70)]),
      listing("Dropped", [pieced(team.ann, 5)]),
      listing("Cabin", [pieced(di, 900)]),
    ].map(it => team.cora.send(Server.listings.add(it))) else panic("there are three")
    agree(team.ann, geese)
    team.cora.send(Server.listings.take_down(dropped))
    team.cora.send(Server.listings.take_down(on_board(team.cora, "Agreed", [(team.ann, 40)])))

    tab = team.ann.client.open_tab("/")
    expect tab.texts(css("nav .badge")) == ["1"]
    tab.click(css("nav a[href='/waiting']"))
    expect tab.texts(css("h3")) == ["Evening Star", "Geese", "Dropped"]
    expect under(tab, "Your turn", ".shares strong") == ["$300", "$220", "$80"]
    expect under(tab, "Waiting for others", ".awaited") == ["Waiting for Di to agree."]
    expect under(tab, "Taken down", "h3") == ["Dropped"]

    tab.click("Agree to my $300")
    tab.click("I agree")
    expect under(tab, "Waiting for others", ".awaited")
      == ["Waiting for Bea and Cy to agree.", "Waiting for Di to agree."]
    expect tab.count(css("nav .badge")) == 0
  })
}

test "a coordinator finds every waiting quilt until its last maker agrees, and a buyer finds none" {
  play(() => {
    (team, dot) = (just_listed(), joined("Dot"))
    agree(team.ann, team.star)
    agree(team.bea, team.star)
    office = team.cora.open_tab("/")
    expect office.texts(css(".shelf h2")) == ["Waiting for their makers"]
    office.click("Waiting")
    expect under(office, "Waiting for others", ".awaited") == ["Waiting for Cy to agree."]
    expect dot.open_tab("/").count(css(".gallery li")) == 0
    expect dot.open_tab("/waiting").is_visible("That's only for the collective.")

    agree(team.cy, team.star)
    expect becomes_true(5s, () => office.is_visible("No quilts are waiting just now."))
  })
}

test "a maker who follows her mail's link is asked to sign in, and then finds her share" {
  play(() => {
    (_, tab) = (just_listed(), open_tab("/waiting", browser: "phone"))
    sign_in_by_form(tab, "Cy", "a-password")
    expect tab.is_visible("Agree to my $80")
  })
}
