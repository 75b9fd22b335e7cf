// Asks a coordinator why, before something that can't be undone.
import widgets/dialog
import ../../src/payment { Reason }

pub view ReasonDialog(question: Str, detail: Str, accept: Str, on.accept: Reason, on.close) {
  <dialog.AlertDialog aria-label={question} on.close={on.close()}>
    <form
      on.submit={
        await on.accept(form)
        await on.close()
      }
    >
      <hgroup><h2>{question}</h2><p>{detail}</p></hgroup>
      <div><label>"The reason" <textarea name="value" rows="2" autofocus></textarea></label></div>
      <footer>
        <button class="danger">{accept}</button>
        <button type="button" on.click={on.close()}>"Keep it"</button>
      </footer>
    </form>
  </dialog.AlertDialog>
}
