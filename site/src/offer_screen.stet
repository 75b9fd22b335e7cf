// One offer, as the quilt's makers and the coordinators see it.
import icons { Icon }
import locale
import extra/data_table
import ../../share/money { Usd, dollars, dollars_and_cents }
import ../../share/names { Names }
import ../../share/split { max_makers }
import ../../src/account
import ../../src/offers
import ../../src/tally { Line, Tally }
import ./answer_form { AnswerForm }
import ./decision_card { DecisionCard }
import ./gap_meter { GapMeter, Swatch }
import ./layout { Shell }
import ./offer_parts { Quote, StageBadge }
import ./quilt_parts { Picture }
import ./receipt_screen { ReceiptLink }
import ./sale_cards { CancelledCard, SalePayments, SoldCard }
import ./with_names { WithNames }

view OfferScreen(id: Text) at "/offers/{id}" in Shell {
  live tally = await Server.offers.one(id)
  live me = await Server.account.me()
  live is_coordinator = @me?.role is some(:coordinator)

  <title>"Offer on {@tally.quilt.description.title}"</title>
  <Heading tally={@tally}/>
  <WithNames among={:makers} is_coordinator={@is_coordinator}>
    view content(names) {
      <Details tally={@tally} names={names} is_coordinator={@is_coordinator}/>
    }
  </WithNames>
}

view Details(tally: Tally, names: Names, is_coordinator: Bool) {
  live is_sale = tally.status.became_sale()

  <div class="offer">
    <Figures tally={tally}/>
    <aside class="stack">
      <Quote words={tally.note} by={tally.buyer}/>
      if tally.status is :open {
        if tally.lines.find_where(line => line.is_mine) is some(place) and tally.gap > 0 {
          <AnswerForm tally={tally} place={place} key={tally.id}/>
        }
        if is_coordinator { <DecisionCard tally={tally} names={names}/> }
      }
      if tally.status is :accepted and is_coordinator { <SoldCard tally={tally}/> }
      if tally.cancelled is some(entry) { <CancelledCard entry={entry} names={names}/> }
      if @is_sale and is_coordinator {
        <ReceiptLink offer_id={tally.id} title={tally.quilt.description.title}/>
      }
      <Quote words={tally.reply} by="The coordinator's reply"/>
      <small class="muted with-icon">
        <Icon name={icons.eye_off}/>"The buyer never sees the shares or the answers."
      </small>
    </aside>
    <Breakdown tally={tally} names={names}/>
  </div>
  if @is_sale and is_coordinator { <SalePayments offer_id={tally.id}/> }
}

view Heading(tally: Tally) {
  <div class="with-thumbnail centered">
    <Picture quilt={tally.quilt}/>
    <div class="stack tight">
      <h1>"{tally.buyer} offered {dollars(tally.amount)}"</h1>
      <div class="row">
        <a href="/quilts/{tally.quilt.id}">{tally.quilt.description.title}</a>
        <StageBadge tally={tally}/>
        <span class="muted">
          if tally.status is :open {
            "Open until {locale.date_time(tally.lapses_at)}"
          } else {
            "Made on {locale.moment_date(tally.made_at)}"
          }
        </span>
      </div>
    </div>
  </div>
}

view Figures(tally: Tally) {
  <div class="card stack">
    <dl class="stats">
      <div><dt>"Asking price"</dt><dd>{dollars(tally.quilt.price)}</dd></div>
      <div><dt>"Offer"</dt><dd>{dollars(tally.amount)}</dd></div>
      <div><dt>"Gap"</dt><dd>{dollars(tally.gap)}</dd></div>
      <div><dt>"Volunteered"</dt><dd>{dollars(tally.volunteered)}</dd></div>
    </dl>
    <GapMeter tally={tally}/>
  </div>
}

view Breakdown(tally: Tally, names: Names) {
  live rows = tally.lines.map(line => Line { ..line, name: names.shown(line.maker_id, line.name) })
  live columns = [
    data_table.column("name", "Maker", sortable: false),
    figure("share", "Share"),
    figure("volunteered", "Volunteered"),
    figure("loss", "Comes down by"),
    figure("final", if tally.status.became_sale() { "Final share" } else { "Would be paid" }),
  ]
  live one_page = data_table.Query { page_size: max_makers }
  live table = data_table.table(@rows, line => line.maker_id, @columns, @one_page)

  <div class="card stack breakdown">
    <h2>"Whose share comes down"</h2>
    <data_table.Table table={@table} label="Each maker's share">
      view cell(line, field) {
        match field {
          "name" => <MakerCell line={line} place={@rows.find(line) else 0}/>
          "share" => "{dollars_and_cents(line.share)}"
          "volunteered" => <Figure amount={line.volunteered} missing="No answer"/>
          "loss" => <Figure amount={line.final_share.map(amount => line.share - amount)}/>
          else => <strong><Figure amount={line.final_share}/></strong>
        }
      }
    </data_table.Table>
    final_shares = tally.lines.filter_map(line => line.final_share)
    if not final_shares.is_empty() {
      <div class="row total">
        <span class="end muted">"Together"</span>
        <strong>{dollars_and_cents(final_shares.sum(amount => amount))}</strong>
      </div>
    }
    <small class="muted">
      "Only the gap is taken, in proportion to what each maker volunteered. Nobody gives more than she said."
    </small>
  </div>
}

fn figure(field: Str, label: Str) -> data_table.Column {
  data_table.column(field, label, numeric: true, has_data: false)
}

view MakerCell(line: Line, place: Int) {
  <div class="maker">
    <Swatch place={place}/>
    <div>
      <div>
        {line.name}if line.is_mine { " (you)" }
      </div>
      <small class="muted">{line.work}</small>
    </div>
  </div>
}

view Figure(amount: Usd?, missing: Str = "—") {
  if amount is some(known) {
    {dollars_and_cents(known)}
  } else {
    <span class="muted">{missing}</span>
  }
}
