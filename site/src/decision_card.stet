// Where a coordinator confirms a sale or declines the offer.
import calls
import locale
import widgets/dialog
import ../../share/money { dollars }
import ../../share/names { Names, isolated }
import ../../src/deciding { Answers }
import ../../src/tally { Tally }

pub view DecisionCard(tally: Tally, names: Names) {
  live answers = Answers {
    offer_id: tally.id,
    volunteered: tally.lines.map(line => line.volunteered),
  }

  live decision = calls.deciding_on(@answers)
  var is_declining = false

  <div class="card stack">
    <h2>"Your decision"</h2>
    <p class="advice">{advice(tally, names)}</p>
    if @is_declining {
      <form on.submit={await Server.deciding.decline(@decision.seen, form)}>
        <div>
          <label>
            "A reply to {tally.buyer}, if you like"
            <textarea name="reply" rows="3" autofocus></textarea>
          </label>
        </div>
        <small class="muted">
          "The buyer reads this, so leave out the shares and the answers."
        </small>
        <div class="row">
          <button class="danger">"Decline the offer"</button>
          <button type="button" on.click={@is_declining = false}>"Cancel"</button>
        </div>
      </form>
    } else {
      <div class="row">
        <button
          class="primary"
          disabled={not tally.is_covered}
          on.click={
            // allow(unchecked-edit): the question spells out these very figures for her to read.
            shown = calls.Seen.of(@answers)
            if await dialog.confirm(
              question(tally),
              detail: consequences(tally, names),
              accept: "Sell it",
            ) {
              await Server.deciding.confirm(shown)
            }
          }
        >
          "Confirm the sale"
        </button>
        <button on.click={@is_declining = true}>"Decline…"</button>
      </div>
    }
  </div>
}

fn advice(tally: Tally, names: Names) -> Text {
  silent = tally.lines
    .filter(line => line.volunteered is none)
    .map(line => isolated(names.shown(line.maker_id, line.name)))
  if tally.gap == 0 { return "No answers are needed." }
  if silent.is_empty() and tally.is_covered { return "Every maker has answered." }
  if silent.is_empty() {
    return "Every maker has answered, and between them they could go down to {dollars(tally.quilt.price - tally.volunteered)}."
  }

  waiting = "There's no answer yet from {locale.list(silent)}."
  if tally.is_covered {
    "{waiting} If you confirm now, the others bear the whole gap."
  } else {
    waiting
  }
}

fn question(tally: Tally) -> Text {
  "Sell {tally.quilt.description.title} to {tally.buyer} for {dollars(tally.amount)}?"
}

fn consequences(tally: Tally, names: Names) -> Text {
  owed = tally.lines.filter_map(line => {
    name = isolated(names.shown(line.maker_id, line.name))
    line.final_share.map(amount => "{name} {dollars(amount)}")
  })

  "The collective will owe {locale.list(owed)}. Those figures can't be changed, and any other offers will close for good."
}
