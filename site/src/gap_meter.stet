// A strip with a patch for each maker's concession, and a pin at the amount that closes the gap.
import ../../share/money { Usd, dollars }
import ../../src/tally { Tally }

pub view GapMeter(tally: Tally) {
  live whole = max(tally.gap, tally.volunteered)

  <div class="meter-block">
    if tally.gap > 0 {
      <div class="meter" aria-hidden="true">
        for place, line in tally.lines {
          if line.volunteered is some(amount) and amount > 0 {
            <div class="patch fabric-{place % 6}" style.width="{percent(amount, @whole)}%"></div>
          }
        }
        <div class="pin" style.left="{percent(tally.gap, @whole)}%"><small>"Gap"</small></div>
      </div>
    }
    <p class="verdict" class.success={tally.is_covered}>{verdict(tally)}</p>
  </div>
}

// The color of the maker who is at this place in the quilt's shares.
pub view Swatch(place: Int) { <span class="swatch fabric-{place % 6}"></span> }

fn percent(part: Usd, whole: Usd) -> F64 { F64(part.units * 10_000 / whole.units) / 100.0 }

fn verdict(tally: Tally) -> Text {
  spare = tally.volunteered - tally.gap
  if tally.gap == 0 {
    return "This is the asking price, so nobody's share comes down."
  }

  if spare < 0 { return "{dollars(-spare)} short of closing the gap." }
  if spare == 0 { return "The gap is closed exactly." }
  "The gap is closed, with {dollars(spare)} to spare."
}
