// The quilts that are waiting for their makers to agree, with those that need the reader first.
import ../../share/money { dollars }
import ../../share/names { Names }
import ../../src/account
import ../../src/books { WaitingQuilt }
import ./layout { Shell }
import ./quilt_parts { Picture, pattern_and_size }
import ./share_list { ShareList }
import ./with_names { WithNames }

view WaitingScreen() at "/waiting" in Shell {
  live quilts = await Server.books.waiting()
  live me = await Server.account.me()
  live still_up = @quilts.filter(it => it.quilt.availability is :waiting)

  <title>"Waiting quilts"</title>
  <header>
    <hgroup>
      <h1>"Waiting quilts"</h1>
      <p>"A quilt goes on the board once each of its makers has agreed to her share."</p>
    </hgroup>
  </header>
  if @still_up.is_empty() { <p class="empty">"No quilts are waiting just now."</p> }
  <WithNames among={:makers} is_coordinator={@me?.role is some(:coordinator)}>
    view content(names) {
      <WaitingCards title="Your turn" quilts={@still_up.filter(it => it.is_my_turn)} names={names}/>
      <WaitingCards
        title="Waiting for others"
        quilts={@still_up.filter(it => not it.is_my_turn)}
        names={names}
      />
      <WaitingCards
        title="Taken down"
        quilts={@quilts.filter(it => it.quilt.availability is :taken_down)}
        names={names}
      />
    }
  </WithNames>
}

view WaitingCards(title: Str, quilts: List<WaitingQuilt>, names: Names) {
  if not quilts.is_empty() {
    <section aria-label={title}>
      <h2>{title}</h2>
      <ul class="stack plain-list readable">
        for waiting in quilts {
          about = waiting.quilt.description
          <li class="card with-thumbnail">
            <Picture quilt={waiting.quilt}/>
            <div class="stack">
              <hgroup>
                <h3><a href="/quilts/{waiting.id}">{about.title}</a></h3>
                <p>"{pattern_and_size(about)} · {dollars(waiting.quilt.price)}"</p>
              </hgroup>
              <ShareList quilt={waiting.quilt} shares={waiting.shares} names={names}/>
            </div>
          </li>
        }
      </ul>
    </section>
  }
}
