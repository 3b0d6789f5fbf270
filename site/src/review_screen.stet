// The claims that are waiting for this instructor, and what they've taught lately.
import icons { Icon }
import ../../src/account
import ../../src/reviews { Taught }
import ./chores_card { ChoresCard }
import ./layout { Shell }
import ./parts { SessionTitle }
import ./register { AcceptAllButton, RegisterList }

view ReviewScreen() at "/review" in Shell {
  live me = await Server.account.me()
  live inbox = await Server.reviews.inbox()
  live recent = await Server.reviews.recent()

  <title>"Claims"</title>
  <hgroup>
    <h1>"Claims"</h1>
    <p>"Accept a claim if its minutes are right. One that's too short still won't count."</p>
  </hgroup>
  if @me.role is :office { <ChoresCard/> }
  if @inbox.is_empty() {
    <div class="empty">
      <Icon name={icons.circle_check}/><p>"No claims are waiting for you."</p>
    </div>
  }
  for register in @inbox key register.session.id {
    <div class="card stack">
      <div class="row">
        <SessionTitle session={register.session}/>
        <AcceptAllButton register={register}/>
      </div>
      <RegisterList register={register} shows_verdicts={false}/>
    </div>
  }
  if not @recent.is_empty() {
    <section>
      <hgroup>
        <h2>"Your last four weeks"</h2>
        <p>"Open a session to see all of its claims, or to change a decision."</p>
      </hgroup>
      <ul class="list records taught">
        for taught in @recent key taught.session.id { <TaughtRow taught={taught}/> }
      </ul>
    </section>
  }
}

view TaughtRow(taught: Taught) {
  <li>
    <SessionTitle session={taught.session}/>
    <div class="row buttons">
      if taught.accepted > 0 {
        <span class="badge success">"{taught.accepted} accepted"</span>
      }
      if taught.returned > 0 {
        <span class="badge danger">"{taught.returned} returned"</span>
      }
      if taught.waiting > 0 {
        <span class="badge warning">"{taught.waiting} waiting"</span>
      }
      if taught.accepted + taught.returned + taught.waiting == 0 {
        <small class="muted">"No claims"</small>
      }
    </div>
  </li>
}
