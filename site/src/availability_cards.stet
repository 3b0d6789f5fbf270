// When a student can come: their weekdays, and the single sessions that they've skipped.
import icons { Icon }
import locale
import time
import ../../share/timing { every_weekday, Weekday }
import ../../src/availability
import ../../src/progress { Progress, Shortcut }
import ../../src/sessions { ShownSession }
import ./words

pub view WeekdaysCard(progress: Progress, heading: Str, may_change: Bool) {
  <div class="card stack">
    <h2>{heading}</h2>
    <div class="weekdays" role="group" aria-label={heading}>
      for weekday in every_weekday {
        <WeekdayBox
          weekday={weekday}
          is_saved={progress.weekdays.has(weekday)}
          may_change={may_change}
        />
      }
    </div>
    for shortcut in progress.shortcuts key shortcut.weekday {
      <ShortcutHint shortcut={shortcut} progress={progress}/>
    }
  </div>
}

// The box shows what's being saved until the server replies. If it refuses, the box goes back.
view WeekdayBox(weekday: Weekday, is_saved: Bool, may_change: Bool) {
  live can_come = Server.availability.set_weekday.pending_for(weekday)?.can_come else is_saved

  <label>
    <input
      type="checkbox"
      aria-label={locale.weekday_name(weekday)}
      checked={@can_come}
      disabled={not may_change}
      on.change={Server.availability.set_weekday(weekday, checked)}
    />
    {locale.weekday_name(weekday, short: true)}
  </label>
}

view ShortcutHint(shortcut: Shortcut, progress: Progress) {
  :on(day) = shortcut.finish else return

  <p class="shortcut">
    <Icon name={icons.lightbulb}/>
    <span>
      "With {locale.weekday_name(shortcut.weekday)}s too: "
      <strong>{words.short_date(day)}</strong>
      if progress.finish is :on(planned) {
        ", {time.days_between(day, planned).with_noun("day", "days")} sooner"
      }
    </span>
  </p>
}

pub view SkippedCard(skipped: [ShownSession], may_change: Bool) {
  if not skipped.is_empty() {
    <div class="card stack">
      <h2>"Skipping"</h2>
      <ul class="list skipped">
        for session in skipped {
          <li>
            <div class="titled">
              <strong>{session.title}</strong>
              <small>{words.date_and_time(session.span)}</small>
            </div>
            if may_change {
              <button
                class="small"
                aria-label="Put back {words.session_name(session)}"
                on.click={await Server.availability.set_skipped(session.id, false)}
              >
                "Put back"
              </button>
            }
          </li>
        }
      </ul>
    </div>
  }
}
