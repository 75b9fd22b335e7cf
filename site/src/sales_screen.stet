// What each maker is owed for the quilts that have been sold.
import browser
import csv { ColumnFormat }
import icons { Icon }
import locale
import extra/data_table { DataTable }
import ../../share/money { dollars, dollars_and_cents }
import ../../src/account
import ../../src/sales { Earning, LineState }
import ./layout { Shell }
import ./spreadsheet
import ./with_names { WithNames }

view SalesScreen() at "/sales" in Shell {
  live earnings = await Server.sales.earnings()
  live me = await Server.account.me()
  live is_coordinator = @me?.role is some(:coordinator)

  <title>"Sales"</title>
  <header>
    <hgroup>
      <h1>"Sales"</h1>
      <p>
        if @is_coordinator {
          "Each maker's part of each sale. Filter by maker to see her totals."
        } else {
          "Your part of each quilt that has been sold."
        }
      </p>
    </hgroup>
  </header>
  if @earnings.is_empty() {
    <p class="empty">"Nothing has been sold yet. Confirmed sales will be listed here."</p>
  } else {
    <WithNames among={:makers} is_coordinator={@is_coordinator}>
      view content(names) {
        rows = @earnings.map(row => Earning { ..row, maker: names.shown(row.maker_id, row.maker) })
        <Earnings rows={rows} shows_makers={@is_coordinator}/>
      }
    </WithNames>
  }
}

view Earnings(rows: List<Earning>, shows_makers: Bool) {
  live columns = [
    data_table.column("title", "Quilt"),
    data_table.column("maker", "Maker", filter: shows_makers, hidden: not shows_makers),
    data_table.column("sold_at", "Sold"),
    data_table.column("sale_price", "Sale price"),
    data_table.column("share", "Listed share"),
    data_table.column("given_up", "Given up"),
    data_table.column("final_share", "Final share"),
    data_table.column("state", "State", filter: true),
  ]
  live table = data_table.table(rows, row => "{row.offer_id} {row.maker_id}", @columns)

  <Totals rows={@table.matching_rows()}/>
  <div class="card">
    <DataTable table={@table} label="Final shares">
      view buttons() {
        <button on.click={Files.download(sheet_of(@table.matching_rows()))}>
          <Icon name={icons.download}/>"Download"
        </button>
      }
      view cell(row, field) {
        match field {
          "title" => <a class="row-link" href="/offers/{row.offer_id}">{row.title}</a>
          "maker" => "{row.maker}"
          "sold_at" => "{locale.moment_date(row.sold_at)}"
          "sale_price" => "{dollars_and_cents(row.sale_price)}"
          "share" => "{dollars_and_cents(row.share)}"
          "given_up" => "{dollars_and_cents(row.given_up)}"
          "state" => <StateBadge state={row.state}/>
          else => <strong>{dollars_and_cents(row.final_share)}</strong>
        }
      }
    </DataTable>
  </div>
}

table label(state: LineState) -> Str {
  :awaiting_buyer => "Awaiting buyer"
  :due            => "Due"
  :paid           => "Paid"
  :cancelled      => "Cancelled"
}

view StateBadge(state: LineState) {
  <span
    class="badge"
    class.warning={state is :due}
    class.success={state is :paid}
    class.danger={state is :cancelled}
  >
    {label(state)}
  </span>
}

view Totals(rows: List<Earning>) {
  live counted = rows.filter(row => row.state is not :cancelled)

  <div class="card">
    <dl class="stats">
      <div><dt>"Quilts sold"</dt><dd>{Set.of(@counted.map(row => row.offer_id)).size}</dd></div>
      <div><dt>"Listed shares"</dt><dd>{dollars(@counted.sum(row => row.share))}</dd></div>
      <div><dt>"Given up"</dt><dd>{dollars(@counted.sum(row => row.given_up))}</dd></div>
      <div><dt>"Final shares"</dt><dd>{dollars(@counted.sum(row => row.final_share))}</dd></div>
      for state in LineState.all if state is not :cancelled key state {
        total = rows.filter(row => row.state == state).sum(row => row.final_share)
        <div><dt>{label(state)}</dt><dd>{dollars(total)}</dd></div>
      }
    </dl>
  </div>
}

// ## The spreadsheet

table SheetColumn | heading: Str   | format: ColumnFormat {
  title           | "Quilt"        | :words
  maker           | "Maker"        | :words
  sold            | "Sold"         | :general
  sale_price      | "Sale price"   | :general
  share           | "Listed share" | :general
  given_up        | "Given up"     | :general
  final_share     | "Final share"  | :general
  state           | "State"        | :general
}

fn sheet_cell(row: Earning, column: SheetColumn) -> Text {
  match column {
    :title => row.title
    :maker => row.maker
    :sold => spreadsheet.day(row.sold_at)
    :sale_price => "{row.sale_price}"
    :share => "{row.share}"
    :given_up => "{row.given_up}"
    :final_share => "{row.final_share}"
    :state => label(row.state)
  }
}

fn sheet_of(rows: [Earning]) -> File {
  spreadsheet.file(
    "sales.csv",
    SheetColumn.all.map(column => spreadsheet.Column {
      heading: column.heading,
      format: column.format,
    }),
    rows.map(row => SheetColumn.all.map(column => sheet_cell(row, column))),
  )
}
