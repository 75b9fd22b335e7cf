// A quilt's shares, whom it's waiting for, and where a maker agrees to her own.
import avatar { Avatar }
import calls
import locale
import widgets/dialog
import ../../share/money { Price, dollars }
import ../../share/names { Names, isolated }
import ../../src/agreeing { OwnShare }
import ../../src/board { BoardQuilt }
import ../../src/books { NamedShare }

pub view ShareList(quilt: BoardQuilt, shares: List<NamedShare>, names: Names) {
  live awaited = shares.filter(share => not share.is_agreed)

  if not @awaited.is_empty() {
    whom = locale.list(@awaited.map(share => isolated(names.shown(share.maker_id, share.name))))
    <p class="awaited">"Waiting for {whom} to agree."</p>
  }
  <ul class="list shares">
    for share in shares {
      <li>
        <Avatar name={share.name}/>
        <div>{names.shown(share.maker_id, share.name)}<small>{share.work}</small></div>
        if share.is_agreed and not @awaited.is_empty() {
          <span class="badge success">"Agreed"</span>
        }
        <strong class="number">{dollars(share.amount)}</strong>
      </li>
    }
  </ul>
  if @awaited.first_where(share => share.is_mine) is some(mine) {
    <AgreeButton quilt={quilt} amount={mine.amount}/>
  }
}

view AgreeButton(quilt: BoardQuilt, amount: Price) {
  <div>
    <button
      class="primary"
      on.click={
        // allow(unchecked-edit): the question spells out this very amount for her to read.
        shown = calls.Seen.of(OwnShare { quilt_id: quilt.id, amount })
        if await dialog.confirm(
          "Agree to {dollars(amount)} as your share of {quilt.description.title}?",
          detail: "You can't take this back. If the amount is changed, you'll be asked again.",
          accept: "I agree",
        ) {
          await Server.agreeing.agree(shown)
        }
      }
    >
      "Agree to my {dollars(amount)}"
    </button>
  </div>
}
