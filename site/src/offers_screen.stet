// Every offer that a maker or a coordinator has a say in, with those that need her first.
import locale
import extra/data_table { DataTable }
import ../../share/money { dollars }
import ../../src/offers { PastOffer }
import ../../src/tally { Tally }
import ./gap_meter { GapMeter }
import ./layout { Shell }
import ./offer_parts { StageBadge, StatusBadge }
import ./quilt_parts { Picture }

view OffersScreen() at "/offers" in Shell {
  live open = await Server.offers.open()
  live past = await Server.offers.past()

  <title>"Offers"</title>
  <header><h1>"Offers"</h1></header>
  if @open.is_empty() {
    <p class="empty">"There are no open offers. New ones will appear here."</p>
  }
  <OfferCards title="Your turn" tallies={@open.filter(tally => tally.is_my_turn)}/>
  <OfferCards title="Waiting for others" tallies={@open.filter(tally => not tally.is_my_turn)}/>
  if not @past.is_empty() { <PastOffers offers={@past}/> }
}

view OfferCards(title: Str, tallies: List<Tally>) {
  if not tallies.is_empty() {
    <section aria-label={title}>
      <h2>{title}</h2>
      <ul class="plain-list cards">
        for tally in tallies { <li><OfferCard tally={tally}/></li> }
      </ul>
    </section>
  }
}

view OfferCard(tally: Tally) {
  live answered = tally.lines.count(line => line.volunteered is not none)

  <a
    class="card with-thumbnail"
    href="/offers/{tally.id}"
    aria-label="{tally.buyer}'s offer on {tally.quilt.description.title}"
  >
    <Picture quilt={tally.quilt}/>
    <div class="stack tight">
      <div class="row heading">
        <h3>{tally.quilt.description.title}</h3>
        <StageBadge tally={tally}/>
      </div>
      <p class="terms">
        "{tally.buyer} offered {dollars(tally.amount)} of {dollars(tally.quilt.price)}"
      </p>
      <GapMeter tally={tally}/>
      <small class="muted">
        "{@answered} of {tally.lines.size} answered · Open until {locale.moment_date(tally.lapses_at, :month_and_day)}"
      </small>
    </div>
  </a>
}

view PastOffers(offers: List<PastOffer>) {
  live columns = [
    data_table.column("title", "Quilt"),
    data_table.column("buyer", "Buyer"),
    data_table.column("made_at", "Made"),
    data_table.column("amount", "Offer"),
    data_table.column("status", "Outcome", filter: true),
  ]
  live table = data_table.table(offers, past => past.id, @columns)

  <section>
    <h2>"Past offers"</h2>
    <div class="card">
      <DataTable table={@table} label="Past offers">
        view cell(past, field) {
          match field {
            "title" => <a class="row-link" href="/offers/{past.id}">{past.title}</a>
            "made_at" => "{locale.moment_date(past.made_at)}"
            "amount" => "{dollars(past.amount)}"
            "status" => <StatusBadge status={past.status}/>
            else => "{@table.cell_text(past, field)}"
          }
        }
      </DataTable>
    </div>
  </section>
}
