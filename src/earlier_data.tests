// The server starts on data that commit c7397ac saved, in a scene of its own. There Cora listed
// `collective()`'s quilt, Dot offered $510, and Ann volunteered $90 for that. Then Pat offered $600
// and was disabled, which left his offer open.
import calls { Seen }
import server/scenarios { TestClient, wait }
import ./account { signed_in }
import ./deciding { Answers }
import ./main { play_on }
import ./people { id_of }
import ./offers

with scenarios

const journal: [u8] = embed "earlier_data.journal"

fn play_on_earlier_data(scene: fn()) {
  play_on([("data/state.0", journal)], () => {
    wait(48h)  // Every scene uses the same idempotency keys, so the saved ones have to expire.
    scene()
  })
}

fn offer_by(buyer: Str, cora: TestClient) -> Seen<Answers> {
  open = cora.send(Server.offers.open())
  tally = open.first_where(it => it.buyer == buyer) else panic("it's still open")
  Seen.of(Answers { offer_id: tally.id, volunteered: tally.lines.map(line => line.volunteered) })
}

test "an earlier offer can't be confirmed while its buyer is disabled" {
  play_on_earlier_data(() => {
    cora = signed_in("admin")
    confirming = Server.deciding.confirm(offer_by("Pat", cora))
    expect cora.send(confirming) fails e
      and e.message == "That buyer's account is disabled, so the quilt can't be sold to them."
    cora.send(Server.people.set_disabled(id_of(cora, "Pat"), false))
    cora.send(confirming)
  })
}
