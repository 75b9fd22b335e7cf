// Where a coordinator lists a quilt, or corrects its listing.
import editing { Draft }
import router
import ../../share/description { Colorway, Description, Pattern }
import ../../src/books
import ../../src/listings { Listing }
import ../../src/namesakes
import ./layout { Field, Shell }
import ./share_fields { ShareFields }
import ./sketch { Sketch }

view NewListingScreen() at "/new-quilt" in Shell {
  live makers = await Server.namesakes.names(:makers)
  var draft = Draft<Listing>.blank()

  <title>"List a quilt"</title>
  <h1>"List a quilt"</h1>
  <form
    class="full-width"
    edits={edit @draft}
    key={1}
    on.submit={
      id = await Server.listings.add(form)
      router.push("/quilts/{id}")
    }
  >
    <DescriptionFields about={edit @draft.description}/>
    <ShareFields lines={edit @draft.shares} makers={@makers}/>
    <footer>
      <button class="primary">"Ask the makers to agree"</button>
      <button type="button" on.click={router.push("/")}>"Cancel"</button>
    </footer>
  </form>
}

view EditListingScreen(id: Text) at "/quilts/{id}/edit" in Shell {
  live listing = await Server.listings.one(id)
  live makers = await Server.namesakes.names(:makers)
  live opened = await Server.books.of_quilt(id)
  live are_shares_fixed = @opened?.are_shares_fixed == true
  var draft = Draft.of(@listing)

  // An offer can arrive while the shares are being edited, and what was typed then has to go.
  task restore_shares {
    run while @are_shares_fixed

    @draft.shares.set(@listing.shares)
  }

  <title>"Edit {@listing.description.title}"</title>
  <h1>"Edit {@listing.description.title}"</h1>
  <form
    class="full-width"
    edits={edit @draft}
    key={id}
    on.submit={
      await Server.listings.update(id, form)
      router.push("/quilts/{id}")
    }
  >
    <DescriptionFields about={edit @draft.description}/>
    if @are_shares_fixed {
      <p class="alert">
        "This quilt has had an offer, so its shares are fixed. To change its price, take it down and list it again."
      </p>
    } else {
      <ShareFields lines={edit @draft.shares} makers={@makers}/>
    }
    <footer>
      <button class="primary">"Save"</button>
      <button type="button" on.click={router.push("/quilts/{id}")}>"Cancel"</button>
    </footer>
  </form>
}

view DescriptionFields(edit about: Draft<Description>) {
  live preview = Description {
    title: "Preview",
    width: @about.width.value() else 60,
    length: @about.length.value() else 80,
    pattern: @about.pattern.value() else :ohio_star,
    colorway: @about.colorway.value() else :indigo,
  }

  <div class="card with-aside">
    <div class="stack">
      <h2>"What buyers see"</h2>
      <Field label="Title" value={edit @about.title} required autocomplete="off"/>
      <div class="columns four">
        <Field label="Width in inches" inputmode="numeric" value={edit @about.width} required/>
        <Field label="Length in inches" inputmode="numeric" value={edit @about.length} required/>
        <label>
          "Pattern"
          <select value={edit @about.pattern}>
            for pattern in Pattern.all { <option value={pattern.name}>{pattern.label}</option> }
          </select>
        </label>
        <label>
          "Colors"
          <select value={edit @about.colorway}>
            for colorway in Colorway.all { <option value={colorway.name}>{colorway.label}</option> }
          </select>
        </label>
      </div>
      <div>
        <label>
          "Its story"
          <textarea
            rows="4"
            value={edit @about.story}
            placeholder="The fabrics, the batting, how it came to be made…"
          ></textarea>
        </label>
      </div>
    </div>
    <div class="stack tight wide-only">
      <div class="wall"><Sketch quilt={@preview}/></div>
      <small class="muted">"This sketch stands in until you add a photo."</small>
    </div>
  </div>
}
