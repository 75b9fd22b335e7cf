import server/scenarios { anonymous }
import ./account { joined }
import ./helpers { Maker, collective, listing, pieced }
import ./main { play }
import ./people { invited }
import ./board

with scenarios

test "a quilt's asking price is the total of its shares, and follows a correction" {
  play(() => {
    team = collective()
    expect anonymous().send(Server.board.list()).map(quilt => quilt.price) == [600]

    was = team.cora.send(Server.listings.one(team.star))
    corrected = listing("Morning Star", [pieced(team.ann, 310.25), pieced(team.cy, 80.50)])
    _ = team.cora.send(Server.listings.update(team.star, Edit.of(was, corrected)))
    [quilt] = anonymous().send(Server.board.list()) else panic("there's one quilt")
    expect quilt.description.title == "Morning Star" and quilt.price == 390.75

    // A second form that began from the old listing doesn't undo that.
    late = Server.listings.update(team.star, Edit.of(was, listing("Star", was.shares)))
    expect team.cora.send(late) fails e and e.code == "changed_elsewhere"
  })
}

test "a listing that makes no sense is refused, with the reason" {
  play(() => {
    team = collective()
    (client, id) = invited("Pat")
    mistakes: List<(List<ShareLine>, Text)> = [
      (
        [pieced(team.ann, 50), pieced(team.ann, 20)],
        "List each maker once, and no more than 50 of them.",
      ),
      ([], "Add at least one maker."),
      ([pieced(Maker { client, id }, 50)], "Pat is a buyer, and only a maker can have a share."),
      (
        [ShareLine { maker_id: team.ann.id, amount: 50 }],
        "Say whether Ann pieced, quilted or bound it.",
      ),
      (
        [ShareLine { maker_id: "nobody", amount: 50 }],
        "One of those makers no longer has an account.",
      ),
      (
        [pieced(team.ann, 1_000_000), pieced(team.bea, 0.01)],
        "The shares can't add up to more than $1,000,000.",
      ),
    ]

    for (lines, reason) in mistakes {
      expect team.cora.send(Server.listings.add(listing("Oops", lines))) fails e
        and e.message == reason
    }
  })
}

test "neither a maker nor a buyer can list a quilt, or open or change a listing" {
  play(() => {
    team = collective()
    was = team.cora.send(Server.listings.one(team.star))
    greedy = listing("Mine", [pieced(team.ann, 900)])
    for client in [copy team.ann.client, joined("pat")] {
      expect client.send(Server.listings.add(greedy)) fails e and e.kind is :forbidden
      expect client.send(Server.listings.one(team.star)) fails e and e.kind is :forbidden
      expect client.send(Server.listings.update(team.star, Edit.of(was, greedy))) fails e
        and e.kind is :forbidden
    }
  })
}
