// Nothing that someone types may change how the words and amounts beside it read. A browser lays
// text out by Unicode's bidirectional algorithm, and `stays_in_place` is what that needs here.
import test_tabs { BrowserTab, css, open_blank_tab }
import unicode
import server/scenarios
import ./account { UserName, joined, name_of }
import ./helpers {
  answer, cancel, collective, every_screen, listing, pay, pieced, receive, rename, sell_new,
  sell_star, undo,
}
import ./main { play }
import ./state { sample_state }
import ./buying
import ./listings

with scenarios, test_tabs

const controls: List<Int> = unicode.property_ranges("Bidi_Control") else []

// Whether it sets the direction of what follows, or ends the paragraph or the line.
fn steers(letter: Char) -> Bool {
  controls.chunks(2).any(range => range[0] <= Int(letter) <= range[1])
    or unicode.category(letter) is :control | :line_separator | :paragraph_separator
}

test "a name is shown as it was typed, but for any character that would steer the text" {
  set_time_limit(2m)
  expect steers('\u{202e}')
  var db = sample_state()
  for code in 0..0x20000 {
    letter = Char.of(code) else continue
    typed: UserName = "רחל{letter}5"
    db.names.put("dot", typed)
    shown = name_of(db, "dot")
    if steers(letter) { expect shown is "רחל5" | "רחל 5" } else { expect shown == typed }
  }
}

// Outside an isolate, which can hold only a name, a right-to-left name draws in any number or other
// such name that follows it, until a Latin letter comes between.
fn stays_in_place(sentence: Str, names: [Str]) -> Bool {
  var rest = Text(sentence)
  for name in names {
    rest = rest.replace("\u{2066}{name}\u{2069}", "name").replace(name, "א")
  }

  var is_drawing_in = false
  for letter in rest.chars {
    if steers(letter) or (is_drawing_in and (letter.is_digit() or letter == 'א')) { return false }
    if unicode.is_letter(letter) { is_drawing_in = letter == 'א' }
  }

  true
}

expect stays_in_place("רחל offered $510", ["רחל"]) and not stays_in_place("רחל $270", ["רחל"])

const shown_names: [Str] = ["רחל", "שרה", "مريم", "ليلى"]

// A buyer's note has a paragraph to itself, which ends whatever it begins.
const note = "\u{202e}Lovely"

fn check_sentences(tab: BrowserTab) {
  for sentence in tab.texts(css("h1, h2, h3, p, label, small, dd, td, li a, .who, strong")) {
    expect sentence == note or stays_in_place(sentence, shown_names)
  }
}

// A buyer keeps her name if she joins the collective, so the makers and Cora have such names too.
test "no name or note disturbs a sentence, on any screen or in any question" {
  set_time_limit(5m)
  play(() => {
    (team, dot) = (collective(), joined("Dot"))
    people = [dot, team.ann.client, team.bea.client, team.cora]
    for i, client in people {
      rename(client, "\u{2069}\u{202b}{shown_names[i]}\u{2067}\u{202e}")
    }

    cancel(team, sell_star(team, dot))
    open = dot.send(Server.buying.make_offer(team.star, 520, note))
    answer(team.cy, open, 80)
    geese = sell_new(team, dot, "Geese", [(team.ann, 100), (team.bea, 50)])
    _ = receive(team, geese, 150)
    undo(team, pay(team, team.ann, [geese]))
    unpaid = sell_new(team, dot, "Basket", [(team.ann, 70)])
    waiting = listing("Cabin", [pieced(team.ann, 100), pieced(team.bea, 50), pieced(team.cy, 20)])
    _ = team.cora.send(Server.listings.add(waiting))

    team.cora.open_tab("/").close()  // That signs her browser in.
    office = open_blank_tab("admin")
    office.set_language("en-GB")  // Its dates begin with a number.
    for path in every_screen(team) {
      office.visit(path)
      check_sentences(office)
    }

    for (path, button) in [
      ("/offers/{open}", "Confirm the sale"),
      ("/offers/{open}", "Decline…"),
      ("/offers/{unpaid}", "Cancel the sale…"),
      ("/offers/{geese}", css("button", text: "Void…")),
      ("/payments", css(".due li:first-child button")),
    ] {
      office.visit(path)
      office.click(button)
      check_sentences(office)
    }
  })
}

test "a name in Hebrew is accepted, and shown as it was typed" {
  play(() => {
    (team, gil) = (collective(), joined("Gil"))
    own = gil.open_tab("/account")
    own.type("Your name", "רחל")
    own.click("Save name")
    expect own.texts(css(".account-link .wide-only")) == ["רחל"]
    office = team.cora.open_tab("/offers/{gil.send(Server.buying.make_offer(team.star, 510))}")
    expect office.texts(css("h1")) == ["רחל offered $510"]
  })
}

test "a name that's nothing but an override breaks no screen" {
  play(() => {
    (team, dot) = (collective(), joined("Dot"))
    rename(dot, "\u{202e}")
    sale = sell_star(team, dot)
    expect dot.open_tab("/my-offers").is_visible("You offered $510")
    expect team.cora.open_tab("/offers/{sale}").texts(css("h1")) == ["offered $510"]
    expect team.cora.open_tab("/payments").texts(css(".owing .who")) == ["(dot@example.com)"]
  })
}
