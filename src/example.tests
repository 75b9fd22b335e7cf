// The example in README.md, step by step, with everyone going through the page.
import test_tabs { BrowserTab, css, open_tab, role }
import server/scenarios { checkpoint }
import ./account { join_by_form, mailed_code, sign_in_by_form }
import ./main { play }

with scenarios, test_tabs

data Part { name: Text, job: Text, share: Text, answer: Text }

const parts: List<Part> = [
  Part { name: "Ann", job: "pieced", share: "300", answer: "40" },
  Part { name: "Bea", job: "quilted", share: "220", answer: "0" },
  Part { name: "Cy", job: "bound", share: "80", answer: "80" },
]

// Returns the maker's own tab, once she has accepted and signed in.
fn invite(cora: BrowserTab, name: Str) -> BrowserTab {
  since = checkpoint()
  cora.type("Their name", name)
  cora.type("Their email", "{name.lower_ascii()}@example.com")
  cora.click("Invite")
  tab = open_tab("/reset#{mailed_code(name, since)}", browser: name)
  tab.type("Password", "a-good-password")
  tab.click("Set password")
  tab.click("Sign in with it")
  sign_in_by_form(tab, name, "a-good-password")
  tab
}

fn list_quilt(cora: BrowserTab) {
  cora.click("Board")
  cora.click("List a quilt")
  cora.type("Title", "Evening Star")
  cora.type("Width in inches", "60")
  cora.type("Length in inches", "80")
  for part in parts {
    cora.type("Add a maker", part.name)
    cora.click(role(:option, part.name))
    cora.click("{part.name} {part.job} it")
    cora.type("{part.name}'s share", part.share)
  }

  expect cora.texts(css("output")) == ["$600"]
  cora.click("Ask the makers to agree")
}

fn open_offer(tab: BrowserTab) {
  tab.click(css("nav a[href='/offers']"))
  tab.click("Dot's offer on Evening Star")
}

test "the example in README.md goes from an empty board to its sale" {
  set_time_limit(5m)
  play(() => {
    cora = open_tab("/", browser: "Cora")
    cora.click("Sign in or join")
    sign_in_by_form(cora, "admin", "a-password")
    cora.click("People")
    makers = parts.map(part => invite(cora, part.name))
    list_quilt(cora)
    for i, tab in makers {
      tab.click(css("nav a[href='/waiting']"))
      tab.click("Agree to my ${parts[i].share}")
      tab.click("I agree")
    }

    dot = open_tab("/", browser: "Dot")
    dot.click("Evening Star")
    dot.click("Sign in to make an offer")
    join_by_form(dot, "Dot")
    dot.type("Your offer", "510")
    dot.click("Send offer")
    for i, tab in makers {
      open_offer(tab)
      tab.type("The most you would give up", parts[i].answer)
      tab.click("Save my answer")
    }

    open_offer(cora)
    expect cora.is_visible("The gap is closed, with $30 to spare.")
    cora.click("Confirm the sale")
    cora.click("Sell it")
    expect cora.is_visible("Accepted") and cora.texts(css(".total strong")) == ["$510.00"]
    expect cora.texts(css(".breakdown tbody tr")) == [
      "Ann Pieced $300.00 $40.00 $30.00 $270.00",
      "Bea Quilted $220.00 $0.00 $0.00 $220.00",
      "Cy Bound $80.00 $80.00 $60.00 $20.00",
    ]
  })
}
