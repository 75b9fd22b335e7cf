// What the collective holds, who still owes it, and where a coordinator pays a maker.
import widgets/dialog
import widgets/toasts
import ../../share/money { Usd, dollars }
import ../../share/names { Names }
import ../../src/balances { Balance, Balances }
import ../../src/ledger { Part }
import ../../src/paying

data Named { key person_id: Text, name: Text, parts: List<Part> }

fn by_name(listed: [Balance], names: Names) -> List<Named> {
  listed
    .map(it => Named {
      person_id: it.person_id,
      name: names.shown(it.person_id, ""),
      parts: it.parts,
    })
    .sorted_by(it => it.name.lower_ascii())
}

fn total(parts: [Part]) -> Usd { parts.sum(part => part.amount) }

pub view BalanceCards(standing: Balances, names: Names) {
  // This is a copy from when she pressed Pay, so the form doesn't change while she's writing the
  // check.
  var payee: Named? = none

  <div class="card">
    <dl class="stats">
      <div><dt>"Received"</dt><dd>{dollars(standing.received)}</dd></div>
      <div><dt>"Paid out"</dt><dd>{dollars(standing.paid_out)}</dd></div>
      <div><dt>"The collective holds"</dt><dd>{dollars(standing.held)}</dd></div>
    </dl>
  </div>
  <div class="columns top">
    <div class="card stack owing">
      <h2>"Buyers who still owe"</h2>
      if standing.owing.is_empty() {
        <p class="muted">"Nobody owes anything."</p>
      } else {
        <ul class="list">
          for buyer in by_name(standing.owing, names) { <li><BalanceLine balance={buyer}/></li> }
        </ul>
      }
    </div>
    <div class="card stack due">
      <h2>"Due to makers"</h2>
      if standing.due.is_empty() {
        <p class="muted">"Nothing is due."</p>
      } else {
        <ul class="list">
          for maker in by_name(standing.due, names) {
            <li>
              <BalanceLine balance={maker}/>
              <button class="small" aria-label="Pay {maker.name}" on.click={@payee = maker}>
                "Pay…"
              </button>
            </li>
          }
        </ul>
      }
    </div>
  </div>
  if @payee is some(maker) {
    <PayDialog maker={maker} key={maker.person_id} on.close={@payee = none}/>
  }
}

view BalanceLine(balance: Named) {
  <div>
    <span class="who">{balance.name}</span>
    for part in balance.parts {
      <small><a href="/offers/{part.offer_id}">{part.title}</a>", {dollars(part.amount)}"</small>
    }
  </div>
  <strong class="number">{dollars(total(balance.parts))}</strong>
}

view PayDialog(maker: Named, on.close) {
  var left_out = Set<Text>()
  live chosen = maker.parts.filter(part => not @left_out.has(part.offer_id))

  <dialog.AlertDialog aria-label="A payment to {maker.name}" on.close={on.close()}>
    <form
      on.submit={
        _ = await Server.paying.to_maker(maker.person_id, @chosen.map(part => part.offer_id), form)
        toasts.show("The payment has been recorded.", kind: :success)
        await on.close()
      }
    >
      <h2>"A payment to {maker.name}"</h2>
      <fieldset>
        <legend>"It's for"</legend>
        for part in maker.parts {
          <label>
            <input
              type="checkbox"
              checked={not @left_out.has(part.offer_id)}
              on.change={
                if checked {
                  @left_out.swap_remove(part.offer_id)
                } else {
                  @left_out.add(part.offer_id)
                }
              }
            />
            "{part.title}, {dollars(part.amount)}"
          </label>
        }
      </fieldset>
      <div>
        <label>
          "A note that she can read, if you like" <input name="note" autocomplete="off"/>
        </label>
      </div>
      <footer>
        <button class="primary" disabled={@chosen.is_empty()}>
          "Record {dollars(total(@chosen))} as paid"
        </button>
        <button type="button" on.click={on.close()}>"Cancel"</button>
      </footer>
    </form>
  </dialog.AlertDialog>
}
