// The frames that go around the screens.
import avatar { Avatar }
import icons { Icon }
import router
import widgets/dialog
import widgets/toasts
import ../../src/account
import ../../src/reviews
import ../../src/timetable
import ./sign_in { SignInAgain }
import ./words

// Goes around every screen.
pub view Layout(children: view()) {
  <title>"Theory lessons"</title>
  if Server.session_ended { <SignInAgain/> }

  // An invisible screen keeps its typing and its scroll position.
  <div class.signed-out={Server.session_ended}>children()</div>
  <dialog.ConfirmDialog/>
  <toasts.ToastList/>

  // The last title wins, and the screen's may be private.
  if Server.session_ended { <title>"Sign in again"</title> }
}

// Goes around the screens that need an account.
pub view Shell(children: view()) in Layout {
  live me = await Server.account.me()
  live year = await Server.timetable.this_year()

  task live { await Server.follow_changes() }

  task note_year {
    restart on @year

    words.set_this_year(@year)
  }

  <div class="shell">
    <header>
      <a class="brand" href="/"><Icon name={icons.signpost}/>{@me.school}</a>
      <nav>
        if @me.role is :student {
          <NavLink to="/plan" section="plan"><Icon name={icons.route}/>"Plan"</NavLink>
          <NavLink to="/claims" section="claims">
            <Icon name={icons.clipboard_check}/>"Attendance"
          </NavLink>
        } else {
          <NavLink to="/review" section="review">
            <Icon name={icons.clipboard_check}/>"Claims"<WaitingCount/>
          </NavLink>
        }
        <NavLink to="/timetable" section="timetable">
          <Icon name={icons.calendar_days}/>"Timetable"
        </NavLink>
        if @me.role is not :student {
          <NavLink to="/students" section="students">
            <Icon name={icons.graduation_cap}/>"Students"
          </NavLink>
          <NavLink to="/people" section="people"><Icon name={icons.users}/>"People"</NavLink>
        }
        if @me.role is :office {
          <NavLink to="/setup/topics" section="setup">
            <Icon name={icons.settings}/>"Set-up"
          </NavLink>
        }
      </nav>
      <div class="row">
        <a class="account-link" href="/account" aria-label="Your account">
          <Avatar name={@me.name}/>
        </a>
        // This waits for unfinished saves itself, and holds even if the tab is closed meanwhile.
        <button class="ghost small" on.click={Server.sign_out("/")}>"Sign out"</button>
      </div>
    </header>
    <main class="flow">children()</main>
  </div>
}

view NavLink(to: Href, section: Str, children: view()) {
  <a href={to} aria-current={if router.segments().first() == section { "page" }}>
    children()
  </a>
}

view WaitingCount() {
  live waiting = Server.reviews.waiting_count()

  if @waiting is some(count) and count > 0 { <span class="count">"{count}"</span> }
}

// Goes around the screens that a visitor can see.
pub view Entrance(children: view()) in Layout { <main class="flow narrow">children()</main> }

// An input and its label. If what's typed is refused, Stet puts the reason after the label, inside
// the div.
pub view Field(label: Str, ...input) {<div><label>{label} <input .../></label></div>}
