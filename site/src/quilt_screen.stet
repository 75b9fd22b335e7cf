// One quilt. What's under its description depends on who is looking.
import ../../share/money { dollars }
import ../../src/account
import ../../src/board
import ../../src/books
import ./buying_screens { BuyerPanel }
import ./editable_picture { EditablePicture }
import ./layout { Shell }
import ./quilt_books { CoordinatorButtons, OffersCard, SharesCard }
import ./quilt_parts { AvailabilityBadge, Picture, pattern_and_size }
import ./sign_in { SignInForm }

view QuiltScreen(id: Text) at "/quilts/{id}" in Shell {
  live quilt = await Server.board.one(id)
  live opened = await Server.books.of_quilt(id)
  live me = await Server.account.me()
  live is_coordinator = @me?.role is some(:coordinator)
  live about = @quilt.description

  <title>{@about.title}</title>
  <div class="showcase">
    if @is_coordinator { <EditablePicture quilt={@quilt}/> } else { <Picture quilt={@quilt}/> }
    <div class="stack details">
      <hgroup>
        <h1>{@about.title}</h1>
        <p>{pattern_and_size(@about)}</p>
      </hgroup>
      <div class="row">
        <span class="price">{dollars(@quilt.price)}</span>
        <span class="muted">"asking price"</span>
        <AvailabilityBadge availability={@quilt.availability}/>
      </div>
      if not @about.story.is_blank() { <p class="prose">{@about.story}</p> }
      if @quilt.availability is :waiting { <p class="muted">"This quilt isn't for sale yet."</p> }
      if @is_coordinator { <CoordinatorButtons quilt={@quilt}/> }
      if @me?.role is some(:buyer) { <BuyerPanel quilt={@quilt}/> }
      if @me is none and @quilt.availability is :for_sale { <VisitorPanel/> }
      if @opened is some(inside) {
        <OffersCard inside={inside}/>
        <SharesCard quilt={@quilt} inside={inside} is_coordinator={@is_coordinator}/>
      }
    </div>
  </div>
}

// Signing in here brings the visitor back to this quilt.
view VisitorPanel() {
  var is_signing_in = false

  if @is_signing_in {
    <SignInForm/>
  } else {
    <div>
      <button class="primary" on.click={@is_signing_in = true}>"Sign in to make an offer"</button>
    </div>
  }
}
