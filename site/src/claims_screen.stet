// A student's claims, and the recent sessions that they could still claim.
import ../../src/claims { ShownClaim }
import ./claim_forms { ClaimButton, OwnClaimButtons }
import ./claim_parts { MinutesBar, Remarks, VerdictBadge }
import ./layout { Shell }
import ./parts { SessionTitle }
import ./words

view ClaimsScreen() at "/claims" in Shell {
  live mine = await Server.claims.mine()
  live unclaimed = await Server.claims.unclaimed()

  <title>"Attendance"</title>
  <hgroup>
    <h1>"Attendance"</h1>
    <p>"Claim each session that you attended. Its instructor then accepts or returns the claim."</p>
  </hgroup>
  <div class="card stack">
    <h2>"Were you there?"</h2>
    <ul class="list records unclaimed">
      for session in @unclaimed {
        <li><SessionTitle session={session}/><ClaimButton session={session}/></li>
      }
    </ul>
    <p class="muted">
      if @unclaimed.is_empty() { "There's nothing to claim from the last two weeks. " }
      "To claim any other session, open it in the "
      <a href="/timetable">"timetable"</a>
      "."
    </p>
  </div>
  <div class="card stack">
    <h2>"Handed in"</h2>
    if @mine.is_empty() { <p class="empty">"You haven't handed in any claims yet."</p> }
    <ul class="list records claims">
      for shown in @mine key shown.session.id { <OwnClaimRow shown={shown}/> }
    </ul>
  </div>
}

pub view OwnClaimRow(shown: ShownClaim) {
  <li>
    <SessionTitle session={shown.session}>
      <Remarks shown={shown}/>
      if shown.is_stuck { <small>{words.stuck_advice}</small> }
    </SessionTitle>
    <MinutesBar shown={shown}/>
    <div class="outcome"><VerdictBadge shown={shown}/></div>
    <div class="row buttons decision"><OwnClaimButtons shown={shown}/></div>
  </li>
}
