import calls { Edit }
import server/scenarios {
  Behavior, Checkpoint, checkpoint, kill, set_peer, set_peer_behavior, start, wait,
}
import ../share/money { Amount }
import ./account { joined }
import ./helpers {
  Collective, agree, answer, as_shown, cancel, collective, confirm_sale, decline_offer, inbox,
  just_listed, listing, maker, offer_from, on_board, pay, pieced, receive, sell_new, sell_star,
  set_shares, subjects, turn_away, undo, with_anns,
}
import ./main { play }
import ./buying
import ./offers
import ./paying
import ./listings { ShareLine }
import ./people { id_of, invited }

with scenarios

// The whole text of a mail, since a share or a concession could be anywhere in it.
data Mail { subject: Text, body: Text }

fn mail_to(name: Str, since: Checkpoint) -> List<Mail> {
  wait(1m)
  since.outgoing_calls("MAIL {name}@example.com")
    .map(call => Mail { subject: call.header("Subject"), body: call.body })
}

fn mail(subject: Str, words: Str, path: Str) -> Mail {
  Mail { subject, body: "{words}\n\nhttps://app.example{path}\n" }
}

fn answer_wanted(amount: Str, offer_id: Str) -> Mail {
  mail(
    "An offer on Evening Star",
    "A buyer has offered {amount} for Evening Star. Please say how much of your share you would give up, if any.",
    "/offers/{offer_id}",
  )
}

fn decision_wanted(amount: Str, offer_id: Str) -> Mail {
  mail(
    "An offer on Evening Star needs your decision",
    "The offer of {amount} for Evening Star is waiting for you to confirm or decline it.",
    "/offers/{offer_id}",
  )
}

fn offer_closed(amount: Str, outcome: Str) -> Mail {
  mail(
    "Your offer on Evening Star",
    "You offered {amount} for Evening Star. {outcome}",
    "/my-offers",
  )
}

test "a lower offer is mailed to its makers, and to the coordinator once the gap is closed" {
  play(() => {
    (team, pat, _) = (collective(), joined("pat"), maker("Di"))
    since = checkpoint()
    id = pat.send(Server.buying.make_offer(team.star, 510))
    for name in ["ann", "bea", "cy"] { expect mail_to(name, since) == [answer_wanted("$510", id)] }

    answer(team.ann, id, 50)
    expect mail_to("admin", since).is_empty()
    answer(team.bea, id, 50)
    answer(team.cy, id, 50)
    expect mail_to("admin", since) == [decision_wanted("$510", id)]
    expect mail_to("pat", since).is_empty() and mail_to("di", since).is_empty()
  })
}

test "the coordinator gets the same mail if every maker has answered and the gap is still open" {
  play(() => {
    (team, since) = (collective(), checkpoint())
    id = offer_from("pat", team.star, 510)
    for by in [copy team.ann, copy team.bea, copy team.cy] { answer(by, id, 10) }
    expect mail_to("admin", since) == [decision_wanted("$510", id)]
  })
}

test "the coordinator is mailed again if the gap is closed after every maker has answered" {
  play(() => {
    team = collective()
    id = offer_from("pat", team.star, 510)
    for by in [copy team.ann, copy team.bea, copy team.cy] { answer(by, id, 10) }
    wait(1m)
    since = checkpoint()
    answer(team.ann, id, 69.99)
    expect mail_to("admin", since).is_empty()
    answer(team.ann, id, 70)
    answer(team.bea, id, 20)
    expect mail_to("admin", since) == [decision_wanted("$510", id)]
  })
}

test "the coordinator is mailed each time that the gap is closed, and not for other changes" {
  play(() => {
    (team, since) = (collective(), checkpoint())
    id = offer_from("dot", team.star, 510)
    answers: List<(Amount, Size)> = [(90, 1), (100, 1), (89.99, 1), (90, 2)]
    for (amount, mails) in answers {
      answer(team.ann, id, amount)
      expect mail_to("admin", since) == List.filled(mails, decision_wanted("$510", id))
    }
  })
}

test "an offer of the asking price goes straight to every coordinator" {
  play(() => {
    (team, _) = (collective(), invited("Di", :coordinator))
    since = checkpoint()
    id = offer_from("pat", team.star, 600)
    for name in ["admin", "di"] { expect mail_to(name, since) == [decision_wanted("$600", id)] }
    expect mail_to("ann", since).is_empty()
  })
}

test "each buyer is told how their own offer ended, and the makers are told of the sale" {
  play(() => {
    team = collective()
    (id, declined) = (offer_from("pat", team.star, 510), offer_from("quinn", team.star, 300))
    rival = offer_from("rae", team.star, 450)
    for offer_id in [copy id, copy declined, copy rival] { answer(team.ann, offer_id, 200) }
    wait(1m)
    since = checkpoint()
    decline_offer(team, declined)
    confirm_sale(team, id)
    expect mail_to("pat", since) == [
      offer_closed(
        "$510",
        "It's yours! The coordinator will write to you about payment and delivery.",
      ),
    ]
    expect mail_to("quinn", since)
      == [offer_closed("$300", "We're sorry, but the collective can't accept that.")]
    expect mail_to("rae", since)
      == [offer_closed("$450", "We're sorry, but it has been sold to someone else.")]
    sold = mail(
      "Evening Star has sold",
      "Evening Star has sold for $510. Your final share is at this link.",
      "/offers/{id}",
    )
    for name in ["ann", "bea", "cy"] { expect mail_to(name, since) == [sold] }
  })
}

test "when a quilt is taken down, its buyers are told, but not one whose offer had lapsed" {
  play(() => {
    (team, pat, quinn) = (collective(), joined("pat"), joined("quinn"))
    since = checkpoint()
    _ = pat.send(Server.buying.make_offer(team.star, 450))
    wait(168h)
    answer(team.ann, quinn.send(Server.buying.make_offer(team.star, 510)), 90)
    team.cora.send(Server.listings.take_down(team.star))
    expect mail_to("quinn", since)
      == [offer_closed("$510", "We're sorry, but it's no longer for sale.")]
    expect mail_to("pat", since).is_empty()
  })
}

test "no share, concession or final share reaches any part of a mail, or the log" {
  play(() => {
    (team, since) = (collective(), checkpoint())
    geese = on_board(team.cora, "Geese", [(team.ann, 411.17), (team.bea, 263.29)])
    id = offer_from("pat", geese, 601.93)
    wait(1m)
    answer(team.ann, id, 83.71)
    answer(team.bea, id, 47.39)
    wait(1m)
    confirm_sale(team, id)
    wait(1m)

    expect since.places_reached("601.93").has(:mail("pat@example.com"))
    for line in team.cora.send(Server.offers.one(id)).lines {
      for secret in [line.share, line.volunteered else 0, line.final_share else 0] {
        expect since.places_reached("{secret}") == []
      }
    }
  })
}

test "a coordinator who is made a maker while her mail is held up isn't told that a gap was closed" {
  play(() => {
    (team, (_, di)) = (collective(), invited("Di", :coordinator))
    id = offer_from("pat", team.star, 510)
    wait(1m)
    set_peer("smtp", :down)
    answer(team.ann, id, 90)
    team.cora.send(Server.people.set_role(di, :maker))
    wait(1m)
    since = checkpoint()
    set_peer("smtp", :ok)
    wait(1h)
    expect mail_to("admin", since) == [decision_wanted("$510", id)]
    expect mail_to("di", since) == []
  })
}

test "someone whose account is disabled gets no more mail" {
  play(() => {
    team = collective()
    team.cora.send(Server.people.set_disabled(team.ann.id, true))
    since = checkpoint()
    _ = offer_from("pat", team.star, 510)
    expect mail_to("ann", since).is_empty() and mail_to("bea", since).size == 1
    _ = team.cora.send(Server.listings.add(listing("Geese", with_anns(team, 300))))
    expect mail_to("ann", since).is_empty() and mail_to("bea", since).size == 2
  })
}

// ## About a maker's share

fn agreement_wanted(title: Str) -> Mail {
  mail(
    "Please agree to your share of {title}",
    "A coordinator has set your share of {title}. It won't be for sale until you agree, so please sign in and look at it.",
    "/waiting",
  )
}

test "each maker of a new listing gets one mail, even a coordinator or one who is only invited" {
  play(() => {
    team = collective()
    team.cora.send(Server.people.invite("Fay", "fay@example.com", :maker))
    others = ["admin", "fay"].map(name => {
      ShareLine { maker_id: id_of(team.cora, name), amount: 10, bound: true }
    })

    wait(1m)
    since = checkpoint()
    geese = team.cora.send(Server.listings.add(listing("Geese", with_anns(team, 300) + others)))
    agree(team.ann, geese)
    for name in ["ann", "bea", "cy", "admin", "fay"] {
      expect mail_to(name, since) == [agreement_wanted("Geese")]
    }
  })
}

test "only a maker whose amount changes is mailed, each time, and no other correction mails anyone" {
  play(() => {
    team = if each(true, false) { collective() } else { just_listed() }
    wait(1m)
    since = checkpoint()
    asking = agreement_wanted("Evening Star")
    set_shares(team, with_anns(team, 210))
    expect mail_to("ann", since) == [asking]
    set_shares(team, with_anns(team, 300))
    expect mail_to("ann", since) == [asking, asking]

    was = team.cora.send(Server.listings.one(team.star))
    reordered = listing("Star", [pieced(team.cy, 80), pieced(team.bea, 220), pieced(team.ann, 300)])
    _ = team.cora.send(Server.listings.update(team.star, Edit.of(was, reordered)))
    wait(1m)
    expect since.outgoing_calls("MAIL").size == 2
  })
}

test "a maker who is taken off a quilt is mailed, and one who takes her place is asked" {
  play(() => {
    team = if each(true, false) { collective() } else { just_listed() }
    di = maker("Di")
    wait(1m)
    since = checkpoint()
    var lines = with_anns(team, 300)
    lines[2].maker_id = di.id
    set_shares(team, lines)
    expect mail_to("cy", since) == [
      mail(
        "You no longer have a share of Evening Star",
        "A coordinator has taken you off Evening Star. If that's a mistake, please tell her.",
        "/quilts/{team.star}",
      ),
    ]
    expect mail_to("di", since) == [agreement_wanted("Evening Star")]
    expect since.outgoing_calls("MAIL").size == 2
  })
}

// ## After a sale

test "only the maker is mailed of a payment, once when it's recorded and once when it's voided" {
  play(() => {
    (team, dot) = (collective(), joined("dot"))
    (star, geese) = (sell_star(team, dot), sell_new(team, dot, "Geese", [(team.ann, 450.17)]))
    team.cora.send(Server.people.set_disabled(team.bea.id, true))
    wait(1m)
    since = checkpoint()
    undo(team, receive(team, star, 200))
    _ = receive(team, star, 510)
    _ = receive(team, geese, 450.17)
    undo(team, pay(team, team.bea, [star]))
    anns = team.cora.send(Server.paying.to_maker(team.ann.id, [star, geese], "check 1041"))
    recorded = mail(
      "A payment to you was recorded",
      "A coordinator has recorded a payment to you. You can see it at this link.",
      "/payments",
    )
    expect mail_to("ann", since) == [recorded]

    undo(team, anns, "check never sent")
    voided = mail(
      "A payment to you was voided",
      "A coordinator has voided a payment to you. You can see why at this link.",
      "/payments",
    )
    expect mail_to("ann", since) == [recorded, voided]
    expect since.outgoing_calls("MAIL").size == 2
    for secret in ["720.17", "check 1041", "check never sent"] {
      expect since.places_reached(secret) == []
    }
  })
}

test "the buyer and the makers are mailed of a cancellation, and no longer that the quilt has sold" {
  is_held_up = each(true, false)
  play(() => {
    (team, dot) = (collective(), joined("dot"))
    if is_held_up { set_peer("smtp", :down) }
    sale = sell_star(team, dot)
    wait(1m)
    since = checkpoint()
    cancel(team, sale, "Her check bounced")
    set_peer("smtp", :ok)
    wait(1h)
    expect mail_to("dot", since) == [
      mail(
        "Your purchase of Evening Star was cancelled",
        "The collective has cancelled the sale of Evening Star to you.",
        "/my-offers",
      ),
    ]
    cancelled = mail(
      "The sale of Evening Star was cancelled",
      "A coordinator has cancelled the sale of Evening Star, and put it back on the board.",
      "/offers/{sale}",
    )
    for name in ["ann", "bea", "cy"] { expect mail_to(name, since) == [cancelled] }
    expect since.outgoing_calls("MAIL").size == 4
    expect since.places_reached("Her check bounced") == []
  })
}

// ## Mail that's held up

test "after an outage, the last mail about a quilt that was sold again says how it stands" {
  (is_dot_again, restarts) = (each(true, false), each(true, false))
  play(() => {
    (team, dot, gil) = (collective(), joined("dot"), joined("gil"))
    first = sell_star(team, dot)
    wait(1m)
    since = checkpoint()
    set_peer("smtp", :down)
    cancel(team, first)
    wait(100s)
    second = (if is_dot_again { dot } else { gil }).send(Server.buying.make_offer(team.star, 600))
    confirm_sale(team, second)
    if restarts {
      kill()
      start([])
    }

    set_peer("smtp", :ok)
    wait(1h)
    cancelled: List<Text> = ["Your purchase of Evening Star was cancelled"]
    expect subjects("dot", since)
      == if is_dot_again { cancelled + ["Your offer on Evening Star"] } else { cancelled }
    expect mail_to(if is_dot_again { "dot" } else { "gil" }, since).last() == offer_closed(
      "$600",
      "It's yours! The coordinator will write to you about payment and delivery.",
    )
    for name in ["ann", "bea", "cy"] {
      expect subjects(name, since)
        == ["The sale of Evening Star was cancelled", "Evening Star has sold"]
      expect mail_to(name, since)[1].body.starts_with("Evening Star has sold for $600.")
    }
  })
}

test "after an outage and a restart, the makers are only asked about the offer that's still open" {
  play(() => {
    (team, dot, gil) = (collective(), joined("dot"), joined("gil"))
    wait(1m)
    since = checkpoint()
    set_peer("smtp", :down)
    dot.send(Server.buying.withdraw(dot.send(Server.buying.make_offer(team.star, 510))))
    id = gil.send(Server.buying.make_offer(team.star, 500))
    kill()
    start([])
    set_peer("smtp", :ok)
    wait(1h)
    for name in ["ann", "bea", "cy"] { expect mail_to(name, since) == [answer_wanted("$500", id)] }
    expect since.outgoing_calls("MAIL").size == 3
  })
}

test "news of a share or a payment comes in order, and one address doesn't hold up another" {
  is_ann_put_off = each(true, false)
  play(() => {
    team = collective()
    sale = sell_star(team, joined("dot"))
    _ = receive(team, sale, 510)
    cabin = on_board(team.cora, "Log Cabin", [(team.ann, 100), (team.cy, 50)])
    with_cy = team.cora.send(Server.listings.one(cabin))
    without_cy = listing("Log Cabin", [pieced(team.ann, 100)])
    wait(1m)
    since = checkpoint()
    set_peer("smtp", :down)
    _ = team.cora.send(Server.listings.update(cabin, Edit.of(with_cy, without_cy)))
    payment = pay(team, team.ann, [sale])
    wait(100s)
    _ = team.cora.send(Server.listings.update(cabin, Edit.of(without_cy, with_cy)))
    undo(team, payment)
    if is_ann_put_off { turn_away("ann", 451) } else { set_peer("smtp", :ok) }
    wait(10m)
    expect subjects("cy", since)
      == ["You no longer have a share of Log Cabin", "Please agree to your share of Log Cabin"]
    expect subjects("ann", since).is_empty() == is_ann_put_off

    set_peer("smtp", :ok)
    wait(1h)
    expect subjects("ann", since)
      == ["A payment to you was recorded", "A payment to you was voided"]
  })
}

// Sells Evening Star and has it paid for, and then returns the sale once its mail is out.
fn paid_sale(team: Collective) -> Text {
  sale = sell_star(team, joined("dot"))
  _ = receive(team, sale, 510)
  wait(1m)
  sale
}

const was_recorded = "A payment to you was recorded"
const was_voided = "A payment to you was voided"

test "no mail is lost or put out of order by an outage of a week, a crash or a full disk" {
  set_time_limit(5m)
  play(() => {
    team = collective()
    (sale, since) = (paid_sale(team), checkpoint())
    set_peer("smtp", :down)
    undo(team, pay(team, team.ann, [sale]))
    wait(168h)
    expect subjects("ann", since) == []
    kill()
    set_peer("smtp", :ok)
    start([])
    simulate(only: [:crash, :power_loss, :disk_full], () => wait(11m, jumps: 10))
    wait(1h, jumps: 10)
    expect inbox("ann", since) == [was_recorded, was_voided]
  })
}

test "a mail that the relay refuses is given up, and the same person's next one goes" {
  play(() => {
    team = collective()
    (sale, since) = (paid_sale(team), checkpoint())
    turn_away("ann", 550)
    payment = pay(team, team.ann, [sale])
    wait(1m)
    expect since.was_logged("a mail was given up")
    set_peer("smtp", :ok)
    undo(team, payment)
    wait(1m)
    expect subjects("ann", since) == [was_voided]
  })
}

test "a mail that's put off holds up the next for three days, and the newest is never given up" {
  days = each(2, 10)
  play(() => {
    team = collective()
    (sale, since) = (paid_sale(team), checkpoint())
    turn_away("ann", 451)
    undo(team, pay(team, team.ann, [sale]))
    wait(24h * days)
    set_peer("smtp", :ok)
    wait(1h)
    expect subjects("ann", since)
      == if days == 2 { [was_recorded, was_voided] } else { [was_voided] }
  })
}

test "someone who missed news while she was disabled isn't then sent what it overtook" {
  play(() => {
    team = collective()
    (sale, since) = (paid_sale(team), checkpoint())
    set_peer("smtp", :down)
    payment = pay(team, team.ann, [sale])
    wait(1h)
    team.cora.send(Server.people.set_disabled(team.ann.id, true))
    undo(team, payment)
    team.cora.send(Server.people.set_disabled(team.ann.id, false))
    set_peer("smtp", :ok)
    wait(1h)
    expect subjects("ann", since) == []
    _ = pay(team, team.ann, [sale])
    expect mail_to("ann", since).map(it => it.subject) == [was_recorded]
  })
}
