// A sale's receipt, as its buyer and the coordinators see and print it.
import icons { Icon }
import locale
import extra/data_table
import ../../share/money { dollars, dollars_and_cents }
import ../../src/payment { Installment }
import ../../src/receipts
import ./layout { Shell }

view ReceiptScreen(offer_id: Text) at "/receipts/{offer_id}" in Shell {
  live receipt = await Server.receipts.one(offer_id)

  <title>"Receipt for {@receipt.title}"</title>
  <article class="card stack receipt">
    <div class="row">
      <h1>"Receipt"</h1>
      <button class="end" on.click={Window.print()}><Icon name={icons.printer}/>"Print"</button>
    </div>
    if @receipt.is_cancelled { <p class="alert">"This sale was cancelled."</p> }
    <dl class="terms">
      <div><dt>"Quilt"</dt><dd>{@receipt.title}</dd></div>
      <div><dt>"Buyer"</dt><dd>{@receipt.buyer}</dd></div>
      <div><dt>"Date of sale"</dt><dd>{locale.moment_date(@receipt.sold_at)}</dd></div>
      <div><dt>"Price"</dt><dd>{dollars(@receipt.price)}</dd></div>
    </dl>
    <h2>"Payments"</h2>
    if @receipt.payments.is_empty() {
      <p class="muted">"No payments have been recorded."</p>
    } else {
      <Installments payments={@receipt.payments}/>
    }
    <div class="balance">
      <p>"{dollars(@receipt.paid)} paid"</p>
      <p>
        <strong>
          if @receipt.is_cancelled {
            "Nothing is owed"
          } else if @receipt.owed == 0 {
            "Paid in full"
          } else {
            "{dollars(@receipt.owed)} still owed"
          }
        </strong>
      </p>
    </div>
  </article>
}

view Installments(payments: List<Installment>) {
  live columns = [
    data_table.column("number", "Number", sortable: false),
    data_table.column("at", "Date", sortable: false, cell_class: "wrap"),
    data_table.column("amount", "Amount", sortable: false),
  ]
  live one_page = data_table.Query { page_size: payments.size }
  live table = data_table.table(payments, payment => "{payment.number}", @columns, @one_page)

  <data_table.Table table={@table} label="Payments" cards={false}>
    view cell(payment, field) {
      match field {
        "number" => "{payment.number}"
        "at" => "{locale.moment_date(payment.at)}"
        else => if payment.is_void {
          <div class="void">
            <span class="badge danger">"Void"</span>" "
            <del>{dollars_and_cents(payment.amount)}</del>
          </div>
        } else {
          "{dollars_and_cents(payment.amount)}"
        }
      }
    }
  </data_table.Table>
}

pub view ReceiptLink(offer_id: Str, title: Str) {
  <div>
    <a class="button" href="/receipts/{offer_id}" aria-label="Receipt for {title}">
      <Icon name={icons.receipt}/>"Receipt"
    </a>
  </div>
}
