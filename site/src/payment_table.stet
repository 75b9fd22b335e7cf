// A list of payments, which can be downloaded, and from which a coordinator voids one.
import browser
import csv
import fields
import icons { Icon }
import locale
import time
import extra/data_table { DataTable }
import ../../share/money { Usd, dollars, dollars_and_cents }
import ../../share/names { Names }
import ../../src/ledger { Direction, ListedPayment, NamedEntry }
import ../../src/paying
import ./reason_dialog { ReasonDialog }

data Row {
  id: Text,
  number: Int?,
  direction: Direction,
  person: Text,
  quilts: Text,
  amount: Usd,
  recorded: NamedEntry,
  voided: NamedEntry?,
}

Row is fields.Fields

fn Row.new(payment: ListedPayment, names: Names) -> Row {
  ListedPayment { id, number, direction, person_id, person, amount, parts, recorded, voided } =
    payment
  quilts = parts.map(part => if parts.size == 1 {
    part.title
  } else {
    "{part.title} ({dollars(part.amount)})"
  })

  Row {
    id,
    number,
    direction,
    person: names.shown(person_id, person),
    quilts: quilts.join(", "),
    amount,
    recorded: as_shown(recorded, names),
    voided: voided.map(entry => as_shown(entry, names)),
  }
}

fn as_shown(entry: NamedEntry, names: Names) -> NamedEntry {
  NamedEntry { ..entry, name: names.shown(entry.by, entry.name) }
}

fn Row.in_words(self) -> Text {
  "{dollars(@amount)} {if @direction is :from_buyer { "from" } else { "to" }} {@person}"
}

// Whether it has just this number. A blank fits every payment.
fn Row.fits_number(self, typed: Str) -> Bool {
  digits = typed.replace("#", "").trim()
  digits.is_empty() or (@number is not none and @number == digits.to_int())
}

// A maker's payments have no numbers.
pub view PaymentTable(payments: List<ListedPayment>, names: Names, is_coordinator: Bool) {
  live columns = [
    data_table.column("person", "From or to", also_shows: ["number"]),
    data_table.column("quilts", "For", cell_class: "wrap"),
    data_table.column("recorded.at", "Recorded", also_shows: ["recorded.name"]),
    data_table.column("recorded.words", "Note", cell_class: "wrap", also_shows: ["voided.words"]),
    data_table.column("amount", "Amount"),
    data_table.actions_column("Void", width: 88),
  ]
  var query = data_table.Query {}
  live wanted = @query.filter_value("exact")
  live every_row = payments.map(payment => Row(payment, names))
  live rows = @every_row.filter(row => row.fits_number(@wanted))
  live table = data_table.table(
    @rows,
    row => row.id,
    @columns,
    @query,
    own_filters: ["exact"],
    on.query: @query = value,
  )
  var voiding: Row? = none

  <DataTable table={@table} label="Payments" class="in-pane">
    // A search for 3 also finds every date and amount that has a 3 in it.
    view filters() {
      if is_coordinator {
        <input
          aria-label="Payment number"
          placeholder="Payment number"
          inputmode="numeric"
          autocomplete="off"
          value={@wanted}
          on.input={@table.show(@query.with_filter_value("exact", value))}
        />
      }
    }
    view buttons() {
      <button
        on.click={Files.download(
          File([spreadsheet(@table.matching_rows(), is_coordinator)], "payments.csv")
        )}
      >
        <Icon name={icons.download}/>"Download"
      </button>
    }
    view cell(row, field) {
      match field {
        "person" => <div>
          <div>"{if row.direction is :from_buyer { "From" } else { "To" }} {row.person}"</div>
          if row.number is some(number) {
            <small class="muted payment-number">"Number {number}"</small>
          }
        </div>
        "quilts" => "{row.quilts}"
        "recorded.at" => <div>
          <div>{locale.date_time(row.recorded.at)}</div>
          <small class="muted">"by {row.recorded.name}"</small>
        </div>
        "recorded.words" => <NoteCell row={row}/>
        "amount" => if row.voided is none {
          <strong>{dollars_and_cents(row.amount)}</strong>
        } else {
          <del class="muted">{dollars_and_cents(row.amount)}</del>
        }
        else => if row.voided is not none {
          <span class="badge danger">"Voided"</span>
        } else if is_coordinator {
          <button class="small" aria-label="Void {row.in_words()}" on.click={@voiding = row}>
            "Void…"
          </button>
        }
      }
    }
  </DataTable>
  if @voiding is some(row) {
    <ReasonDialog
      key={row.id}
      question="Void the payment of {row.in_words()}?"
      detail="It will stay listed, and count for nothing. This can't be undone. {who_reads_why(row.direction)}"
      accept="Void it"
      on.accept={await Server.paying.void(row.id, value)}
      on.close={@voiding = none}
    />
  }
}

table who_reads_why(direction: Direction) -> Str {
  :from_buyer => "Only coordinators can read the reason."
  :to_maker   => "She can read the reason."
}

view NoteCell(row: Row) {
  <div class="prose">
    <div>{row.recorded.words}</div>
    if row.voided is some(voided) {
      <small class="danger">
        "Voided by {voided.name} on {locale.date_time(voided.at)}: {voided.words}"
      </small>
    }
  </div>
}

// Received and Paid out leave out what's void, so that they can be added up.
fn spreadsheet(rows: [Row], has_numbers: Bool) -> Text {
  var sheet = csv.Writer.for_people(',', [
    :general, :words, :words, :words, :general, :general, :general, :words, :words, :general,
    :words, :words, :general,
  ])
  width = if has_numbers { 13 } else { 12 }
  headings: List<Text> = [
    "Recorded", "Kind", "From or to", "For", "Amount", "Received", "Paid out", "Recorded by",
    "Note", "Voided", "Voided by", "Reason", "Number",
  ]
  sheet.write_row(headings[..width])
  for row in rows {
    is_received = row.direction is :from_buyer
    counted: Text = if row.voided is none { "{row.amount}" } else { "" }
    cells: List<Text> = [
      day_of(row.recorded),
      if is_received { "From a buyer" } else { "To a maker" },
      row.person,
      row.quilts,
      "{row.amount}",
      if is_received { counted } else { "" },
      if is_received { "" } else { counted },
      row.recorded.name,
      row.recorded.words,
      row.voided.map(day_of) else "",
      row.voided?.name else "",
      row.voided?.words else "",
      row.number.map(number => "{number}") else "",
    ]
    sheet.write_row(cells[..width])
  }

  "\u{feff}{sheet.take_text()}"  // Without that mark, Excel garbles accents.
}

fn day_of(entry: NamedEntry) -> Text { "{locale.local_date(entry.at) else time.date(entry.at)}" }
