// A coordinator's view of the collective's money, or a maker's of the payments to her.
import ../../share/names { Names }
import ../../src/account
import ../../src/balances
import ../../src/ledger { ListedPayment }
import ./balance_cards { BalanceCards }
import ./layout { Shell }
import ./payment_table { PaymentTable }
import ./with_names { WithNames }

view PaymentsScreen() at "/payments" in Shell {
  live payments = await Server.ledger.payments()
  live me = await Server.account.me()
  live is_coordinator = @me?.role is some(:coordinator)

  <title>"Payments"</title>
  <header>
    <hgroup>
      <h1>"Payments"</h1>
      <p>
        if @is_coordinator {
          "These are records, and no money moves. Open a sale to record its buyer's payment."
        } else {
          "What the collective has paid you. "<a href="/sales">"See what's still due."</a>
        }
      </p>
    </hgroup>
  </header>
  if @is_coordinator {
    <Everyones payments={@payments}/>
  } else {
    <Payments payments={@payments} names={Names {}} is_coordinator={false}/>
  }
}

view Everyones(payments: List<ListedPayment>) {
  live standing = Server.balances.all()

  <WithNames among={:everyone} is_coordinator={true}>
    view content(names) {
      if @standing is some(standing) {
        <BalanceCards standing={standing} names={names}/>
        <section>
          <h2>"Every payment"</h2>
          <Payments payments={payments} names={names} is_coordinator={true}/>
        </section>
      }
    }
  </WithNames>
}

view Payments(payments: List<ListedPayment>, names: Names, is_coordinator: Bool) {
  if payments.is_empty() {
    <p class="empty">"No payments have been recorded yet."</p>
  } else {
    <div class="card">
      <PaymentTable payments={payments} names={names} is_coordinator={is_coordinator}/>
    </div>
  }
}
