// A list of payments, which can be downloaded, and from which a coordinator voids one.
import browser
import csv { ColumnFormat }
import fields
import icons { Icon }
import locale
import extra/data_table { DataTable }
import ../../share/money { Usd, dollars, dollars_and_cents }
import ../../share/names { Names }
import ../../src/ledger { Direction, ListedPayment, NamedEntry }
import ../../src/paying
import ./reason_dialog { ReasonDialog }
import ./spreadsheet

data Row {
  id: Text,
  number: Int?,
  direction: Direction,
  person: Text,
  quilts: Text,
  amount: Usd,
  recorded: NamedEntry,
  voided: NamedEntry?,
}

Row is fields.Fields

fn Row.new(payment: ListedPayment, names: Names) -> Row {
  ListedPayment { id, number, direction, person_id, person, amount, parts, recorded, voided } =
    payment
  quilts = parts.map(part => if parts.size == 1 {
    part.title
  } else {
    "{part.title} ({dollars(part.amount)})"
  })

  Row {
    id,
    number,
    direction,
    person: names.shown(person_id, person),
    quilts: quilts.join(", "),
    amount,
    recorded: as_shown(recorded, names),
    voided: voided.map(entry => as_shown(entry, names)),
  }
}

fn as_shown(entry: NamedEntry, names: Names) -> NamedEntry {
  NamedEntry { ..entry, name: names.shown(entry.by, entry.name) }
}

fn Row.in_words(self) -> Text {
  "{dollars(@amount)} {if @direction is :from_buyer { "from" } else { "to" }} {@person}"
}

// Whether it has just this number. A blank fits every payment.
fn Row.fits_number(self, typed: Str) -> Bool {
  digits = typed.replace("#", "").trim()
  digits.is_empty() or (@number is not none and @number == digits.to_int())
}

// A maker's payments have no numbers.
pub view PaymentTable(payments: List<ListedPayment>, names: Names, is_coordinator: Bool) {
  live columns = [
    data_table.column("person", "From or to", also_shows: ["number"]),
    data_table.column("quilts", "For", cell_class: "wrap"),
    data_table.column("recorded.at", "Recorded", also_shows: ["recorded.name"]),
    data_table.column("recorded.words", "Note", cell_class: "wrap", also_shows: ["voided.words"]),
    data_table.column("amount", "Amount"),
    data_table.actions_column("Void", width: 88),
  ]
  var query = data_table.Query {}
  live wanted = @query.filter_value("exact")
  live every_row = payments.map(payment => Row(payment, names))
  live rows = @every_row.filter(row => row.fits_number(@wanted))
  live table = data_table.table(
    @rows,
    row => row.id,
    @columns,
    @query,
    own_filters: ["exact"],
    on.query: @query = value,
  )
  var voiding: Row? = none

  <DataTable table={@table} label="Payments" class="in-pane">
    // A search for 3 also finds every date and amount that has a 3 in it.
    view filters() {
      if is_coordinator {
        <input
          aria-label="Payment number"
          placeholder="Payment number"
          inputmode="numeric"
          autocomplete="off"
          value={@wanted}
          on.input={@table.show(@query.with_filter_value("exact", value))}
        />
      }
    }
    view buttons() {
      <button on.click={Files.download(sheet_of(@table.matching_rows(), is_coordinator))}>
        <Icon name={icons.download}/>"Download"
      </button>
    }
    view cell(row, field) {
      match field {
        "person" => <div>
          <div>"{if row.direction is :from_buyer { "From" } else { "To" }} {row.person}"</div>
          if row.number is some(number) {
            <small class="muted payment-number">"Number {number}"</small>
          }
        </div>
        "quilts" => "{row.quilts}"
        "recorded.at" => <div>
          <div>{locale.date_time(row.recorded.at)}</div>
          <small class="muted">"by {row.recorded.name}"</small>
        </div>
        "recorded.words" => <NoteCell row={row}/>
        "amount" => if row.voided is none {
          <strong>{dollars_and_cents(row.amount)}</strong>
        } else {
          <del class="muted">{dollars_and_cents(row.amount)}</del>
        }
        else => if row.voided is not none {
          <span class="badge danger">"Voided"</span>
        } else if is_coordinator {
          <button class="small" aria-label="Void {row.in_words()}" on.click={@voiding = row}>
            "Void…"
          </button>
        }
      }
    }
  </DataTable>
  if @voiding is some(row) {
    <ReasonDialog
      key={row.id}
      question="Void the payment of {row.in_words()}?"
      detail="It will stay listed, and count for nothing. This can't be undone. {who_reads_why(row.direction)}"
      accept="Void it"
      on.accept={await Server.paying.void(row.id, value)}
      on.close={@voiding = none}
    />
  }
}

table who_reads_why(direction: Direction) -> Str {
  :from_buyer => "Only coordinators can read the reason."
  :to_maker   => "She can read the reason."
}

view NoteCell(row: Row) {
  <div class="prose">
    <div>{row.recorded.words}</div>
    if row.voided is some(voided) {
      <small class="danger">
        "Voided by {voided.name} on {locale.date_time(voided.at)}: {voided.words}"
      </small>
    }
  </div>
}

// ## The spreadsheet

table SheetColumn | heading: Str  | format: ColumnFormat {
  recorded        | "Recorded"    | :general
  kind            | "Kind"        | :words
  person          | "From or to"  | :words
  quilts          | "For"         | :words
  amount          | "Amount"      | :general
  received        | "Received"    | :general
  paid_out        | "Paid out"    | :general
  recorded_by     | "Recorded by" | :words
  note            | "Note"        | :words
  voided          | "Voided"      | :general
  voided_by       | "Voided by"   | :words
  reason          | "Reason"      | :words
  number          | "Number"      | :general
}

fn sheet_cell(row: Row, column: SheetColumn) -> Text {
  match column {
    :recorded => spreadsheet.day(row.recorded.at)
    :kind => if row.direction is :from_buyer { "From a buyer" } else { "To a maker" }
    :person => row.person
    :quilts => row.quilts
    :amount => "{row.amount}"
    :received => counted(row, :from_buyer)
    :paid_out => counted(row, :to_maker)
    :recorded_by => row.recorded.name
    :note => row.recorded.words
    :voided => row.voided.map(entry => spreadsheet.day(entry.at)) else ""
    :voided_by => row.voided?.name else ""
    :reason => row.voided?.words else ""
    :number => row.number.map(number => "{number}") else ""
  }
}

// Received and Paid out leave out what's void, so that they can be added up.
fn counted(row: Row, direction: Direction) -> Text {
  if row.direction == direction and row.voided is none { "{row.amount}" } else { "" }
}

fn sheet_of(rows: [Row], has_numbers: Bool) -> File {
  columns = SheetColumn.all.filter(column => has_numbers or column is not :number)
  spreadsheet.file(
    "payments.csv",
    columns.map(column => spreadsheet.Column { heading: column.heading, format: column.format }),
    rows.map(row => columns.map(column => sheet_cell(row, column))),
  )
}
