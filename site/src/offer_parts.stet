// The pieces that show an offer, both to its buyer and to the collective.
import ../../src/offer { Status }

table label(status: Status) -> Str {
  :open           => "Waiting for an answer"
  :lapsed         => "Lapsed"
  :withdrawn      => "Withdrawn"
  :declined       => "Declined"
  :accepted       => "Accepted"
  :sold_elsewhere => "Sold to someone else"
  :taken_down     => "Quilt taken down"
}

pub view StatusBadge(status: Status) {
  <span class="badge" class.success={status is :accepted} class.warning={status is :open}>
    {label(status)}
  </span>
}

pub view Quote(words: Str, by: Str) {
  if not words.is_blank() {
    <blockquote class="note">
      <p class="prose">{words}</p>
      <small class="muted">{by}</small>
    </blockquote>
  }
}

// An input for dollars. If what's typed is refused, Stet puts the reason inside the div.
pub view MoneyField(label: Str, ...input) {
  <div>
    <label>
      {label}
      <span class="input money">
        <span aria-hidden="true">"$"</span>
        <input aria-label={label} inputmode="decimal" autocomplete="off" required .../>
      </span>
    </label>
  </div>
}
