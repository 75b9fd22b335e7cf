import calls { Edit }
import server/scenarios
import ./account { joined }
import ./helpers { Collective, collective, listing }
import ./listings { ShareLine }
import ./main { play }
import ../share/money { Price }
import ./buying
import ./deciding

with scenarios

// The quilt's shares as they stand, but with this amount for Ann.
fn with_anns(team: Collective, amount: Price) -> List<ShareLine> {
  var lines = team.cora.send(Server.listings.one(team.star)).shares
  lines[0].amount = amount
  lines
}

fn set_shares(team: Collective, lines: List<ShareLine>) {
  was = team.cora.send(Server.listings.one(team.star))
  change = Edit.of(was, listing(was.description.title, lines))
  _ = team.cora.send(Server.listings.update(team.star, change))
}

test "a coordinator can't lower a maker's share and sell the quilt without asking her" {
  play(() => {
    team = collective()
    lowered = with_anns(team, 210)
    var quilt = copy team.star
    if each(true, false) {
      set_shares(team, lowered)
    } else {
      team.cora.send(Server.deciding.take_down(team.star))
      quilt = team.cora.send(Server.listings.add(listing("Evening Star", lowered)))
    }

    expect joined("Dot").send(Server.buying.make_offer(quilt, 510)) fails e
      and e.message == "That quilt is waiting for its makers, so it isn't for sale yet."
  })
}
