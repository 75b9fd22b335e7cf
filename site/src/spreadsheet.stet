// What the spreadsheets of Sales and of Payments share.
import browser
import csv { ColumnFormat }
import locale
import time

// `:words` keeps a spreadsheet from turning a name such as 007 into a number.
pub data Column { heading: Text, format: ColumnFormat }

// Each row has a cell for each column.
pub fn file(name: Str, columns: [Column], rows: [List<Text>]) -> File {
  var sheet = csv.Writer.for_people(',', columns.map(column => column.format))
  sheet.write_row(columns.map(column => column.heading))
  for row in rows { sheet.write_row(row) }
  File(["\u{feff}{sheet.take_text()}"], name)  // Without that mark, Excel garbles accents.
}

// The date where the reader is, in a form that a spreadsheet can sort.
pub fn day(at: Moment) -> Text { "{locale.local_date(at) else time.date(at)}" }
