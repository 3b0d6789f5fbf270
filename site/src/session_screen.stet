// One session and its claims. The office can edit or cancel it here.
import calls
import icons { Icon }
import locale
import widgets/dialog
import ../../src/account
import ../../src/claims
import ../../src/reviews
import ../../src/sessions { SessionDetails, ShownSession }
import ../../src/timetable
import ./claim_forms { ClaimButton }
import ./claims_screen { OwnClaimRow }
import ./class_parts { ClassBadges }
import ./layout { Shell }
import ./parts { TopicSign }
import ./register { AcceptAllButton, RegisterList }
import ./session_forms { EditSessionDialog }

view SessionScreen(id: Text) at "/sessions/{id}" in Shell {
  live me = await Server.account.me()
  live page = await Server.timetable.session(id)
  live session = @page.session
  live span = @session.span

  <title>{@session.title}</title>
  <a class="back" href="/timetable?month={@span.day.year_month()}">
    <Icon name={icons.arrow_left}/>
    "Timetable"
  </a>
  <header>
    <div class="topic">
      <TopicSign number={@session.topic_number}/>
      <hgroup>
        <h1>{@session.title}</h1>
        <p>{locale.date(@span.day, :full)}</p>
        <ClassBadges names={@session.class_names}/>
      </hgroup>
    </div>
    if @page.may_cancel {
      <OfficeButtons session={@session} editable={@page.editable}/>
    }
  </header>
  if @session.is_canceled { <p class="alert danger">"This session is canceled."</p> }
  <dl class="stats">
    <div><dt>"Starts at"</dt><dd>{locale.time(@span.start)}</dd></div>
    <div><dt>"Length"</dt><dd>"{@span.length} min"</dd></div>
    <div><dt>"Minimum to count"</dt><dd>"{@session.minimum} min"</dd></div>
    <div><dt>"Instructor"</dt><dd>{@session.instructor}</dd></div>
  </dl>
  if @me.role is :student {
    <OwnAttendance session={@session}/>
  } else {
    <AllAttendance session={@session}/>
  }
}

view OwnAttendance(session: ShownSession) {
  live status = Server.claims.status(session.id)

  <div class="card stack">
    <h2>"Your attendance"</h2>
    match @status {
      none => {}
      some(:claimed(shown)) => <ul class="list records"><OwnClaimRow shown={shown}/></ul>
      some(:open) => <div><ClaimButton session={session}/></div>
      some(:closed(why)) => <p class="muted">{why}</p>
    }
  </div>
}

view AllAttendance(session: ShownSession) {
  live found = Server.reviews.register(session.id)

  if @found is some(register) {
    <div class="card stack">
      <div class="row spread"><h2>"Claims"</h2><AcceptAllButton register={register}/></div>
      if register.claims.is_empty() {
        <p class="muted">"Nobody has claimed this session."</p>
      } else if not register.may_decide {
        <p class="muted">
          "Only {session.instructor}, who taught this session, can decide its claims."
        </p>
      }
      <RegisterList register={register} shows_verdicts={true}/>
    </div>
  }
}

view OfficeButtons(session: ShownSession, editable: SessionDetails?) {
  live decision = calls.deciding_on(session)
  var is_editing = false

  <div class="row">
    if session.is_canceled {
      <button on.click={await Server.sessions.set_canceled(@decision.seen, false)}>
        "Restore session"
      </button>
    } else {
      if editable is not none {
        <button on.click={@is_editing = true}><Icon name={icons.pencil}/>"Edit"</button>
      }
      <button
        on.click={
          is_sure = await dialog.confirm(
            "Cancel this session?",
            detail: "Every plan that has it moves on to the next session on this topic.",
            accept: "Cancel it",
            decline: "Keep it",
            is_destructive: true,
          )
          if is_sure { await Server.sessions.set_canceled(@decision.seen, true) }
        }
      >
        <Icon name={icons.calendar_x}/>
        "Cancel session"
      </button>
    }
  </div>
  if @is_editing and editable is some(details) {
    <EditSessionDialog id={session.id} details={details} on.close={@is_editing = false}/>
  }
}
