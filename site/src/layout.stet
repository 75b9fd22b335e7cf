// What the screens share.
import avatar { Avatar }
import icons { Icon }
import router
import widgets/dialog
import widgets/toasts
import ../../src/account { Me }
import ../../src/books
import ../../src/offers
import ./sign_in { SignInAgain }

// Goes around every screen, including the error page, so it can't await anything.
pub view Layout(children: view()) {
  <title>"Whose Share Comes Down"</title>
  if Server.session_ended { <SignInAgain/> }

  // An invisible screen keeps its typing and its scroll position.
  <div class.signed-out={Server.session_ended}>children()</div>
  <dialog.ConfirmDialog/>
  <toasts.ToastList/>

  // The last title wins, and the screen's may be private.
  if Server.session_ended { <title>"Sign in again"</title> }
}

pub view Shell(children: view()) in Layout {
  live me = await Server.account.me()

  task live { await Server.follow_changes() }

  <Frame me={@me}>children()</Frame>
}

// The top bar and the space under it. `me` is none for a visitor.
pub view Frame(me: Me?, children: view()) {
  live section = router.segments().first() else ""

  <div class="shell">
    <header>
      <a class="brand" href="/"><Emblem/>"Whose Share Comes Down"</a>
      if me is some(person) {
        <nav>
          <a href="/" aria-current={if @section is "" | "quilts" { "page" }}>
            <Icon name={icons.layout_grid}/>"Board"
          </a>
          if person.role is :buyer {
            <a href="/my-offers" aria-current={if @section == "my-offers" { "page" }}>
              <Icon name={icons.tag}/>"My offers"
            </a>
          } else {
            <a href="/waiting" aria-current={if @section == "waiting" { "page" }}>
              <Icon name={icons.hourglass}/>"Waiting"<SharesToAgree/>
            </a>
            <a href="/offers" aria-current={if @section == "offers" { "page" }}>
              <Icon name={icons.tag}/>"Offers"<OffersToAnswer/>
            </a>
            <a href="/sales" aria-current={if @section == "sales" { "page" }}>
              <Icon name={icons.hand_coins}/>"Sales"
            </a>
            <a href="/payments" aria-current={if @section == "payments" { "page" }}>
              <Icon name={icons.banknote}/>"Payments"
            </a>
          }
          if person.role is :coordinator {
            <a href="/people" aria-current={if @section == "people" { "page" }}>
              <Icon name={icons.users}/>"People"
            </a>
          }
        </nav>
        <a class="row end account-link" href="/account" aria-label="Your account">
          <Avatar name={person.name}/>
          <span class="wide-only">{person.name}</span>
        </a>
      } else {
        <a class="button end" href="/sign-in">"Sign in or join"</a>
      }
    </header>
    <main class="flow">children()</main>
  </div>
}

view SharesToAgree() {
  live turns = Server.books.my_turns()

  <TurnCount turns={@turns}/>
}

view OffersToAnswer() {
  live turns = Server.offers.my_turns()

  <TurnCount turns={@turns}/>
}

view TurnCount(turns: Int?) {
  if turns is some(count) and count > 0 {
    <span class="badge primary" title="Waiting for you">{count}</span>
  }
}

view Emblem() {
  <svg class="emblem" viewBox="0 0 4 4" aria-hidden="true">
    <path d="M1 0 2 1 3 0V1H4L3 2 4 3H3V4L2 3 1 4V3H0L1 2 0 1H1ZM2 1.3 1.3 2 2 2.7 2.7 2Z"/>
  </svg>
}

// An input and its label. If what's typed is refused, Stet puts the reason after the label, inside
// the div.
pub view Field(label: Str, ...input) {<div><label>{label} <input .../></label></div>}
