// The timetable is a month's calendar, which becomes a list of days on a phone.
import icons { Icon }
import locale
import time
import ../../src/account
import ../../src/claims { ShownClaim }
import ../../src/progress
import ../../src/sessions { ShownSession }
import ../../src/timetable { Month }
import ./claim_parts { VerdictBadge }
import ./class_parts { ClassBadges }
import ./layout { Shell }
import ./session_forms { NewSessionDialog }
import ./words

view TimetableScreen(month: time.YearMonth? = none) at "/timetable" in Shell {
  live me = await Server.account.me()
  live shown = await Server.timetable.month(month)
  var is_adding = false

  <title>"Timetable"</title>
  <header>
    <h1>{locale.date(@shown.month.first_day(), :month_and_year)}</h1>
    <div class="row">
      if @shown.month.plus_months(-1) is some(previous) {
        <a class="button icon" href="/timetable?month={previous}" aria-label="Previous month">
          <Icon name={icons.chevron_left}/>
        </a>
      }
      <a class="button" href="/timetable">"Today"</a>
      if @shown.month.plus_months(1) is some(next) {
        <a class="button icon" href="/timetable?month={next}" aria-label="Next month">
          <Icon name={icons.chevron_right}/>
        </a>
      }
      if @me.role is :office {
        <a class="button" href="/timetable/substitute">"Name a substitute"</a>
        <button class="primary" on.click={@is_adding = true}>
          <Icon name={icons.plus}/>
          "Add a session"
        </button>
      }
    </div>
  </header>
  if @shown.sessions.is_empty() {
    <p class="empty">"No sessions are scheduled this month."</p>
  } else if @me.role is :student {
    <StudentCalendar shown={@shown}/>
  } else {
    <Calendar shown={@shown} planned={[]} claimed={[]}/>
  }
  if @is_adding {
    <NewSessionDialog today={@shown.today} on.close={@is_adding = false}/>
  }
}

// A student's calendar marks the sessions that are in their plan, and those that they've claimed.
view StudentCalendar(shown: Month) {
  live mine = Server.progress.mine()
  live claimed = Server.claims.mine()
  live planned = (@mine?.topics else []).filter_map(topic => topic.pick?.session.id)

  <Calendar shown={shown} planned={@planned} claimed={@claimed else []}/>
}

view Calendar(shown: Month, planned: [Text], claimed: [ShownClaim]) {
  <div class="calendar">
    for weekday in 1..=7 {
      <div class="heading">{locale.weekday_name(weekday, short: true)}</div>
    }
    for day in whole_weeks(shown.month) key day {
      held = shown.sessions.filter(session => session.span.day == day)
      <div
        class="day"
        class.free={held.is_empty()}
        class.past={day < shown.today}
        aria-current={if day == shown.today { "date" }}
      >
        if day.year_month() == shown.month {
          <span class="date wide-only">"{day.day}"</span>
          <span class="date narrow-only">{words.short_date(day)}</span>
        }
        for session in held {
          <Entry
            session={session}
            is_planned={planned.has(session.id)}
            own_claim={claimed.first_where(it => it.session.id == session.id)}
          />
        }
      </div>
    }
  </div>
}

fn whole_weeks(month: time.YearMonth) -> List<time.Date> {
  last = month.last_day()
  month.first_day().monday().through(last.plus_days(7 - last.weekday()) else last)
}

view Entry(session: ShownSession, is_planned: Bool, own_claim: read ShownClaim?) {
  <a
    class="entry"
    class.planned={is_planned}
    class.canceled={session.is_canceled}
    href="/sessions/{session.id}"
  >
    <strong>
      if session.topic_number is some(number) { "{number}. " }
      {session.title}
    </strong>
    <small>"{locale.time(session.span.start)} · {session.instructor}"</small>
    <ClassBadges names={session.class_names} is_compact={true}/>
    if session.is_canceled { <span class="badge danger">"Canceled"</span> }
    if is_planned {
      <span class="in-plan"><Icon name={icons.route}/>"In your plan"</span>
    }
    if own_claim is some(shown) { <VerdictBadge shown={shown}/> }
  </a>
}
