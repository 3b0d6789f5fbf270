// What a visitor sees, whichever address they came to.
import icons { Icon }
import ./sign_in { SignInForm }

pub view Welcome() {
  <div class="welcome">
    <div class="pitch">
      <Icon name={icons.signpost}/>
      <p class="headline">"Know the day you'll finish theory."</p>
      <ol>
        <li>"Claim the sessions that you attended."</li>
        <li>"Tick the weekdays on which you can come."</li>
        <li>"See what to attend next, and what skipping it would cost."</li>
      </ol>
    </div>
    <main><SignInForm/></main>
  </div>
}
