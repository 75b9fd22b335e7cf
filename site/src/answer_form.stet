// Where a maker says how much of her own share she would give up for one offer.
import editing { Draft }
import widgets/toasts
import ../../share/money { Amount, Usd, dollars }
import ../../share/split { Cents, spread }
import ../../src/offers
import ../../src/tally { Tally }
import ./offer_parts { MoneyField }

// `place` is which of the tally's lines is hers.
pub view AnswerForm(tally: Tally, place: Size) {
  live mine = tally.lines[place]
  live still_needed = tally.gap - tally.volunteered + (@mine.volunteered else 0)
  var draft = Draft.of(@mine.volunteered)

  <form
    class="card full-width"
    edits={edit @draft}
    key={tally.id}
    on.submit={
      await Server.offers.volunteer(tally.id, form)
      toasts.show("Your answer has been saved.", kind: :success)
    }
  >
    <hgroup>
      <h2>"Your answer"</h2>
      <p class="standing">
        if @mine.volunteered is some(amount) {
          "You've volunteered {dollars(amount)} of your {dollars(@mine.share)}. You can change that until the sale is confirmed."
        } else {
          "Your share is {dollars(@mine.share)}. It's fine to keep all of it."
        }
      </p>
    </hgroup>
    <MoneyField label="The most you would give up" value={edit @draft}/>
    <div class="row">
      <Suggestion label="Nothing" amount={0} on.pick={@draft.set(value)}/>
      part = even_part(tally, @mine.share)
      <Suggestion
        label="In line with my share, {dollars(part)}"
        amount={part}
        on.pick={@draft.set(value)}
      />
      if 0 < @still_needed <= @mine.share {
        <Suggestion
          label="Close the gap, {dollars(@still_needed)}"
          amount={@still_needed}
          on.pick={@draft.set(value)}
        />
      }
    </div>
    <button class="primary">"Save my answer"</button>
    if @draft.value() is some(amount) and amount <= @mine.share {
      <output class="preview">{preview(tally, place, amount)}</output>
    }
  </form>
}

view Suggestion(label: Str, amount: Usd, on.pick: Amount?) {
  <button type="button" class="small" on.click={on.pick(Amount.of(amount))}>{label}</button>
}

// Her part of the gap if every share came down by the same fraction. It's rounded up, so that the
// gap is closed if they all choose it.
fn even_part(tally: Tally, share: Usd) -> Usd {
  Usd.units((tally.gap.units * share.units).ceil_div(tally.quilt.price.units))
}

fn preview(tally: Tally, place: Size, amount: Amount) -> Text {
  share = tally.lines[place].share
  var volunteered: List<Cents> = tally.lines.map(line => (line.volunteered else 0).units)
  volunteered[place] = amount.units
  at_worst = "This offer could never leave you less than {dollars(share - amount)}."
  if spread(tally.gap.units, volunteered) is some(reductions) {
    "As the answers stand, you'd be paid {dollars(share - Usd.units(reductions[place]))}. {at_worst}"
  } else {
    "That leaves {dollars(tally.gap - Usd.units(volunteered.sum()))} for the others to find. {at_worst}"
  }
}
