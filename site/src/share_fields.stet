// The part of a listing's form that says who made the quilt, and what each of them is owed.
import editing { Draft }
import icons { Icon }
import text_search
import widgets/combobox { Combobox }
import ../../share/money { dollars }
import ../../share/names { Names }
import ../../src/listings { ShareLine }

data Choice { key id: Text, name: Text }

// `makers` has everyone who can be given a share.
pub view ShareFields(edit lines: Draft<List<ShareLine>>, makers: Names) {
  var search = ""
  live choices =
    makers.by_id.map((id, name) => Choice { id, name }).sorted_by(it => it.name.lower_ascii())
  live matches = @choices.filter(maker => {
    text_search.contains(maker.name, @search)
      and not @lines.any(line => line.maker_id.text() == maker.id)
  })

  <div class="card stack">
    <hgroup>
      <h2>"Shares"</h2>
      <p>
        "Buyers see only the total. The quilt is off the board until each maker has agreed to her amount. The shares can't be changed once there has been an offer."
      </p>
    </hgroup>
    for i, line in @lines {
      name = makers.shown(line.maker_id.text(), "A former maker")
      <ShareRow line={edit @lines[i]} name={name} on.remove={_ = @lines.remove(i)}/>
    }
    <div class="row">
      <div class="picker">
        <Combobox
          aria-label="Add a maker"
          placeholder="Add a maker…"
          text={@search}
          options={@matches}
          mode={:auto_highlight}
          no_options="Nobody else. Invite makers under People."
          on.input={@search = value}
          on.pick={
            @lines.add().maker_id.set(value.id)
            @search = ""
          }
        >
          view row(maker) { {maker.name} }
        </Combobox>
      </div>
      <span class="muted end">"Asking price"</span>
      <output class="price">{dollars(@lines.sum(line => line.amount.value() else 0))}</output>
    </div>
  </div>
}

view ShareRow(edit line: Draft<ShareLine>, name: Str, on.remove) {
  <div class="share-row" role="group" aria-label={name}>
    <strong>{name}</strong>
    <div class="row work">
      <label>
        <input type="checkbox" aria-label="{name} pieced it" checked={edit @line.pieced}/>"Pieced"
      </label>
      <label>
        <input type="checkbox" aria-label="{name} quilted it" checked={edit @line.quilted}/>
        "Quilted"
      </label>
      <label>
        <input type="checkbox" aria-label="{name} bound it" checked={edit @line.bound}/>"Bound"
      </label>
    </div>
    <div class="amount">
      <label class="input">
        <span>"$"</span>
        <input aria-label="{name}'s share" inputmode="decimal" value={edit @line.amount} required/>
      </label>
    </div>
    <button type="button" class="ghost icon" aria-label="Remove {name}" on.click={on.remove()}>
      <Icon name={icons.x}/>
    </button>
  </div>
}
