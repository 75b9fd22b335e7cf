// The pieces that show an offer, both to its buyer and to the collective.
import ../../share/offer_status { Status }
import ../../src/tally { Tally }

table label(status: Status) -> Str {
  :open           => "Waiting for an answer"
  :lapsed         => "Lapsed"
  :withdrawn      => "Withdrawn"
  :declined       => "Declined"
  :accepted       => "Accepted"
  :sold_elsewhere => "Sold to someone else"
  :taken_down     => "Quilt taken down"
  :cancelled      => "Sale cancelled"
}

pub view StatusBadge(status: Status) {
  <span class="badge" class.success={status is :accepted} class.warning={status is :open}>
    {label(status)}
  </span>
}

// The collective is told more about an open offer than its buyer is.
pub view StageBadge(tally: Tally) {
  if tally.status is not :open {
    <StatusBadge status={tally.status}/>
  } else if tally.is_covered {
    <span class="badge success">"Ready to confirm"</span>
  } else if tally.lines.any(line => line.volunteered is none) {
    <span class="badge warning">"Waiting for makers"</span>
  } else {
    <span class="badge danger">"Falls short"</span>
  }
}

pub view Quote(words: Str, by: Str) {
  if not words.is_blank() {
    <blockquote class="note">
      <p class="prose">{words}</p>
      <small class="muted">{by}</small>
    </blockquote>
  }
}

// An input for dollars. If what's typed is refused, Stet puts the reason inside the div.
pub view MoneyField(label: Str, ...input) {
  <div>
    <label>
      {label}
      <span class="input money">
        <span aria-hidden="true">"$"</span>
        <input aria-label={label} inputmode="decimal" autocomplete="off" required .../>
      </span>
    </label>
  </div>
}
