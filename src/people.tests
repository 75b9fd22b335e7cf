import tasks
import test_tabs { css, open_tab }
import server/scenarios { TestClient, anonymous, checkpoint, wait }
import ./account { Me, joined, mailed_code, signed_in }
import ./helpers {
  answer, as_shown, collective, confirm_sale, listing, offer_from, on_board, statuses,
}
import ./listings { ShareLine }
import ./main { play }
import ./people
import ./reset
import ./roles { Role }
import ./buying
import ./deciding
import ./offers
import ./sales

// Returns someone whom the first coordinator has invited, and their account's id.
pub fn invited(name: Str, role: Role = :buyer) -> (TestClient, Text) {
  (admin, since) = (signed_in("admin"), checkpoint())
  admin.send(Server.people.invite(name, "{name.lower_ascii()}@example.com", role))
  anonymous().send(Server.reset.set_password(mailed_code(name, since), "a-password"))
  (signed_in(name), id_of(admin, name))
}

pub fn id_of(staff: TestClient, name: Str) -> Text {
  everyone = staff.send(Server.people.list())
  copy (everyone.first_where(it => it.email.equals_no_case_ascii("{name}@example.com"))
    else panic("not listed")).id
}

test "a coordinator invites another, makes her a maker, and disables her"
    with scenarios, test_tabs {
  play(() => {
    (office, since) = (signed_in("admin").open_tab("/"), checkpoint())
    office.click("People")
    office.type("Their name", "ann")
    office.type("Their email", "ann@example.com")
    office.type("Their role", "coordinator")
    office.click("Invite")
    anonymous().send(Server.reset.set_password(mailed_code("ann", since), "a-password"))

    ann = signed_in("ann")
    expect ann.send(Server.people.list()).size == 2
    office.click("Change ann@example.com")
    office.click("Make a maker")
    expect ann.send(Server.people.list()) fails e and e.kind is :forbidden
    office.click("Change ann@example.com")
    office.click("Disable")
    expect ann.send(Server.people.list()) fails e and e.kind is :signed_out
  })
}

test "a maker can't invite anyone, give a role or disable an account" with scenarios {
  play(() => {
    ((ann, ann_id), (_, pat_id)) = (invited("ann", :maker), invited("pat"))
    inviting = Server.people.invite("cy", "cy@example.com", :maker)
    expect ann.send(inviting) fails e and e.kind is :forbidden
    expect ann.send(Server.people.set_role(ann_id, :coordinator)) fails e and e.kind is :forbidden
    expect ann.send(Server.people.set_disabled(pat_id, true)) fails e and e.kind is :forbidden
  })
}

test "a coordinator can disable another, even the first, but not herself" with scenarios {
  play(() => {
    ((ann, ann_id), first) = (invited("ann", :coordinator), signed_in("admin"))
    ann.send(Server.people.set_disabled(id_of(ann, "admin"), true))
    expect first.send(Server.people.list()) fails e and e.kind is :signed_out
    expect ann.send(Server.people.set_disabled(ann_id, true)) fails e and e.kind is :forbidden
  })
}

test "withdrawing an invitation removes the account, ends its link and frees its address"
    with scenarios {
  play(() => {
    (admin, since) = (signed_in("admin"), checkpoint())
    admin.send(Server.people.invite("Eve", "eve@example.com", :maker))
    (code, eve) = (mailed_code("eve", since), id_of(admin, "eve"))
    (ann, _) = invited("Ann", :maker)
    expect ann.send(Server.people.withdraw(eve)) fails e and e.kind is :forbidden

    admin.send(Server.people.withdraw(eve))
    expect admin.send(Server.people.list()).map(it => it.name).sorted() == ["Ann", "Coordinator"]
    expect anonymous().send(Server.reset.set_password(code, "a-password")) fails _
    expect joined("eve").send(Server.account.me()) == Me { name: "eve", role: :buyer }
  })
}

test "an invitation can't be withdrawn once it has been accepted" with scenarios {
  play(() => {
    (ann, ann_id) = invited("Ann", :maker)
    expect signed_in("admin").send(Server.people.withdraw(ann_id)) fails e and e.code == "in_use"
    expect ann.send(Server.account.me()) == Me { name: "Ann", role: :maker }
  })
}

test "someone who has a share can't be made a buyer or removed, even before she has accepted"
    with scenarios {
  play(() => {
    team = collective()
    refusal = "can't be made a buyer"
    expect team.cora.send(Server.people.set_role(team.ann.id, :buyer)) fails e
      and e.message.contains(refusal)

    team.cora.send(Server.people.invite("Eve", "eve@example.com", :maker))
    eve = id_of(team.cora, "eve")
    _ = team.cora.send(Server.listings.add(listing("Geese", [
      ShareLine { maker_id: eve, amount: 90, bound: true },
    ])))
    expect team.cora.send(Server.people.withdraw(eve)) fails e
      and e.message.contains("has a share in a quilt")
    expect team.cora.send(Server.people.invite("Eve", "eve@example.com", :buyer)) fails e
      and e.message.contains(refusal)
  })
}

test "a buyer can't be let into the collective while she has an open offer" with scenarios {
  play(() => {
    (team, (pat, pat_id)) = (collective(), invited("Pat"))
    offer_id = pat.send(Server.buying.make_offer(team.star, 510))
    promoting = Server.people.set_role(pat_id, each(:maker, :coordinator))
    expect team.cora.send(promoting) fails e and e.message.starts_with("Pat has an open offer")
    pat.send(Server.buying.withdraw(offer_id))
    team.cora.send(promoting)
  })
}

test "a buyer whose offer is on its way as she's promoted doesn't end up on both sides of it"
    with scenarios {
  play(() => {
    (team, (pat, pat_id)) = (collective(), invited("Pat"))
    answers = tasks.map_index(2, i => {
      if i == 0 {
        pat.with_slow_body(2s).post_call(Server.buying.make_offer(team.star, 510)).status()
      } else {
        wait(500ms)
        team.cora.post_call(Server.people.set_role(pat_id, :coordinator)).status()
      }
    })

    expect answers == [403, 200] and statuses(pat) == []
  })
}

test "of an offer and its buyer's promotion at the same moment, exactly one works" with scenarios {
  play(() => {
    (team, (pat, pat_id)) = (collective(), invited("Pat"))
    simulate(only: [], () => {
      replies = tasks.map_index(2, i => match i {
        0 => pat.post_call(Server.buying.make_offer(team.star, 510))
        else => team.cora.post_call(Server.people.set_role(pat_id, :maker))
      })

      expect replies.count(reply => reply.status() == 200) == 1
    })
  })
}

test "what a maker has volunteered is kept while her account is disabled" with scenarios {
  play(() => {
    team = collective()
    offer_id = offer_from("pat", team.star, 510)
    answer(team.ann, offer_id, 90)
    team.cora.send(Server.people.set_disabled(team.ann.id, true))
    confirming = Server.deciding.confirm(as_shown(team, offer_id))
    expect team.cora.send(confirming) fails e and e.kind is :invalid
    team.cora.send(Server.people.set_disabled(team.ann.id, false))
    team.cora.send(confirming)
    expect team.cora.send(Server.sales.earnings()).map(it => it.final_share) == [210, 220, 80]
  })
}

// ## Nobody goes back to being a buyer

fn role_of(staff: TestClient, id: Str) -> Role? {
  staff.send(Server.people.list()).first_where(it => it.id == id)?.role
}

test "a maker or a coordinator isn't made a buyer, by a change of role or a second invitation"
    with scenarios {
  play(() => {
    ((_, eve), cora) = (invited("Eve", :coordinator), signed_in("admin"))
    refusal = "is in the collective, so can't be made a buyer."
    expect cora.send(Server.people.set_role(eve, :buyer)) fails e and e.message == "Eve {refusal}"
    cora.send(Server.people.set_role(eve, :maker))
    expect cora.send(Server.people.set_role(eve, :buyer)) fails e and e.message == "Eve {refusal}"
    expect role_of(cora, eve) == some(:maker)

    cora.send(Server.people.invite("Fay", "fay@example.com", :maker))
    as_buyer = Server.people.invite("Fay", each("fay@example.com", "FAY@Example.com"), :buyer)
    expect cora.send(as_buyer) fails e and e.message == "Fay {refusal}"
    expect role_of(cora, id_of(cora, "fay")) == some(:maker)

    // She never accepted, so she has seen nothing.
    cora.send(Server.people.withdraw(id_of(cora, "fay")))
    cora.send(as_buyer)
    expect role_of(cora, id_of(cora, "fay")) == some(:buyer)
  })
}

test "a maker can't become a buyer by joining with the address that she was invited at"
    with scenarios {
  play(() => {
    cora = signed_in("admin")
    cora.send(Server.people.invite("Fay", "fay@example.com", :maker))
    wait(1m)
    since = checkpoint()
    _ = anonymous().post_call(Server.account.join("Fay", "fay@example.com", "a-password", none))
    joining = Server.account.join("Fay", "fay@example.com", "a-password", mailed_code("fay", since))
    expect anonymous().send(joining) fails e and e.code == "invited"
    expect role_of(cora, id_of(cora, "fay")) == some(:maker)
  })
}

test "People warns before a buyer is given another role, and then offers no way back"
    with scenarios, test_tabs {
  play(() => {
    (_, cora) = (joined("Dot"), signed_in("admin"))
    (dot, office) = (id_of(cora, "dot"), cora.open_tab("/people"))
    office.click("Change dot@example.com")
    office.click("Make a maker")
    expect office.has_text(css("dialog"), "This can't be undone.")
    office.click("Cancel")
    expect role_of(cora, dot) == some(:buyer)

    office.click("Change dot@example.com")
    office.click("Make a maker")
    office.click("Change the role")
    expect role_of(cora, dot) == some(:maker)
    office.click("Change dot@example.com")
    expect office.texts(css("[role=menuitem]")) == ["Make a coordinator", "Disable"]
  })
}

test "People gives the same warning before a buyer is invited again in another role"
    with scenarios, test_tabs {
  play(() => {
    cora = signed_in("admin")
    cora.send(Server.people.invite("Dot", "dot@example.com", :buyer))
    (dot, office) = (id_of(cora, "dot"), cora.open_tab("/people"))
    office.type("Their name", "Dot")
    office.type("Their email", "Dot@example.com")
    office.click("Invite")
    expect office.has_text(css("dialog"), "This can't be undone.")
    office.click("Cancel")
    expect role_of(cora, dot) == some(:buyer)
    office.click("Invite")
    office.click("Change the role")
    expect role_of(cora, dot) == some(:maker)
  })
}

// ## Disabling a buyer

test "disabling a buyer declines her open offer for good, and leaves a rival's open"
    with scenarios {
  play(() => {
    (team, (dot, dot_id), pat) = (collective(), invited("Dot"), joined("pat"))
    offer_id = dot.send(Server.buying.make_offer(team.star, 510))
    _ = pat.send(Server.buying.make_offer(team.star, 550))
    answer(team.ann, offer_id, 90)
    for is_disabled in [true, false] {
      team.cora.send(Server.people.set_disabled(dot_id, is_disabled))
      expect confirm_sale(team, offer_id) fails e and e.message == "That offer has been declined."
    }

    [own] = signed_in("Dot").send(Server.buying.mine()) else panic("she made one offer")
    expect own.status is :declined and own.reply == ""
    expect statuses(pat) == [:open]
  })
}

test "disabling a buyer declines her offers on every quilt, and leaves those that had closed"
    with scenarios {
  play(() => {
    (team, (dot, dot_id)) = (collective(), invited("Dot"))
    geese = on_board(team.cora, "Geese", [(team.ann, 200)])
    _ = dot.send(Server.buying.make_offer(team.star, 400))
    wait(168h)
    dot.send(Server.buying.withdraw(dot.send(Server.buying.make_offer(team.star, 450))))
    for quilt in [copy team.star, geese] { _ = dot.send(Server.buying.make_offer(quilt, 150)) }
    since = checkpoint()
    team.cora.send(Server.people.set_disabled(dot_id, true))
    wait(1m)
    team.cora.send(Server.people.set_disabled(dot_id, false))
    expect statuses(signed_in("Dot")) == [:declined, :declined, :withdrawn, :lapsed]
    expect since.outgoing_calls("MAIL dot@example.com").is_empty()
  })
}

test "an offer that's on its way as its buyer is disabled isn't left open" with scenarios {
  play(() => {
    (team, (dot, dot_id)) = (collective(), invited("Dot"))
    client = if each(true, false) { dot.with_slow_body(2s) } else { dot }
    simulate(only: [], () => {
      _ = tasks.map_index(2, i => match i {
        0 => client.post_call(Server.buying.make_offer(team.star, 510))
        else => team.cora.post_call(Server.people.set_disabled(dot_id, true))
      })

      expect team.cora.send(Server.offers.open()).is_empty()
    })
  })
}

test "People asks before disabling a buyer who has open offers, even ones made since it was opened"
    with scenarios, test_tabs {
  play(() => {
    (team, dot) = (collective(), joined("Dot"))
    geese = on_board(team.cora, "Geese", [(team.ann, 200)])
    office = team.cora.open_tab("/people")
    for quilt in [copy team.star, geese] { _ = dot.send(Server.buying.make_offer(quilt, 150)) }
    office.click("Change dot@example.com")
    office.click("Disable")
    expect office.has_text(css("dialog"), "This declines their 2 open offers for good")
    office.click("Cancel")
    expect statuses(dot) == [:open, :open]

    office.click("Change dot@example.com")
    office.click("Disable")
    office.click("Disable and decline")
    expect statuses(dot) fails e and e.kind is :signed_out
    office.click("Change dot@example.com")
    office.click("Enable")
    expect statuses(signed_in("Dot")) == [:declined, :declined]

    // She has none left, so there's nothing to ask.
    office.click("Change dot@example.com")
    office.click("Disable")
    expect office.is_visible("Disabled")
  })
}
