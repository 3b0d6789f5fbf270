// The claims for one session, as the staff see them.
import avatar { Avatar }
import calls
import icons { Icon }
import widgets/dialog
import widgets/toasts
import ../../src/claims { ShownClaim }
import ../../src/reviews { Register }
import ./claim_parts { MinutesBar, StaffRemarks, VerdictBadge }
import ./layout { Field }
import ./parts { FormButtons }
import ./words

pub view RegisterList(register: Register, shows_verdicts: Bool) {
  <ul class="list records register">
    for shown in register.claims key shown.student_id {
      email = register.emails.get(shown.student_id) else panic("each claim comes with its address")
      <li>
        <div class="topic">
          <Avatar name={shown.student}/>
          <div class="titled">
            <strong>{shown.student}</strong><small>{email}</small><StaffRemarks shown={shown}/>
          </div>
        </div>
        <MinutesBar shown={shown}/>
        if shows_verdicts { <div class="outcome"><VerdictBadge shown={shown}/></div> }
        if register.may_decide { <DecisionButtons shown={shown} email={email}/> }
      </li>
    }
  </ul>
}

view DecisionButtons(shown: ShownClaim, email: Str) {
  live decision = calls.deciding_on(shown)
  live name = "{shown.student} ({email}), {words.session_name(shown.session)}"
  var is_returning = false

  <div class="row buttons decision">
    if shown.verdict is not :accepted and not shown.session.is_canceled {
      <button
        class="small"
        aria-label="Accept {@name}"
        on.click={await Server.reviews.accept(@decision.seen)}
      >
        <Icon name={icons.check}/>
        "Accept"
      </button>
    }
    if shown.verdict is not :returned(_) {
      <button class="ghost small" aria-label="Return {@name}" on.click={@is_returning = true}>
        <Icon name={icons.undo_2}/>
        "Return"
      </button>
    }
  </div>
  if @is_returning {
    <dialog.Dialog aria-label="Return a claim" on.close={@is_returning = false}>
      <form
        on.submit={
          await Server.reviews.send_back(@decision.seen, form)
          @is_returning = false
        }
      >
        <hgroup>
          <h2>"Return {shown.student}'s claim"</h2>
          <p>"{shown.student} ({email}) will see your reason, and can hand the claim in again."</p>
        </hgroup>
        <Field label="Reason" name="reason" required autofocus autocomplete="off"/>
        <FormButtons submit="Return it" on.cancel={@is_returning = false}/>
      </form>
    </dialog.Dialog>
  }
}

// This is for the waiting claims that weren't returned before, and is drawn only if there are
// several.
pub view AcceptAllButton(register: Register) {
  live waiting = register.claims.filter(it => it.verdict is :waiting and it.returned_before is none)
  live decision = calls.deciding_on(@waiting)

  if register.may_decide and @waiting.size > 1 {
    <button
      class="primary"
      aria-label="Accept all for {words.session_name(register.session)}"
      on.click={
        await Server.reviews.accept_all(@decision.seen)
        toasts.show("Accepted.", kind: :success)
      }
    >
      <Icon name={icons.check_check}/>
      "Accept all {@waiting.size}"
    </button>
  }
}
