// What a student does with a claim: hand it in, change it or withdraw it.
import calls
import editing { Draft }
import widgets/dialog
import widgets/toasts
import ../../share/minutes
import ../../src/claims { ClaimDetails, ShownClaim }
import ../../src/sessions { ShownSession }
import ./layout { Field }
import ./parts { FormButtons }
import ./words

pub view ClaimButton(session: ShownSession) {
  var is_open = false

  <button aria-label="I was there: {words.session_name(session)}" on.click={@is_open = true}>
    "I was there"
  </button>
  if @is_open {
    <NewClaimDialog session={session} on.close={@is_open = false}/>
  }
}

view NewClaimDialog(session: ShownSession, on.close) {
  live decision = calls.deciding_on(session)
  var draft = Draft<ClaimDetails>.blank().preset((edit new) => new.missed.set(0))

  <dialog.Dialog aria-label="Claim a session" on.close={on.close()}>
    <form
      edits={edit @draft}
      key={session.id}
      on.submit={
        await Server.claims.hand_in(@decision.seen, form)
        toasts.show("Handed in to {session.instructor}.", kind: :success)
        on.close()
      }
    >
      <ClaimFields session={session} details={edit @draft}/>
      <FormButtons submit="Hand in" on.cancel={on.close()}/>
    </form>
  </dialog.Dialog>
}

// There are none for a claim that has been accepted.
pub view OwnClaimButtons(shown: ShownClaim) {
  live decision = calls.deciding_on(shown.details)
  live name = words.session_name(shown.session)
  var is_editing = false

  if shown.verdict is not :accepted {
    if not shown.session.is_canceled {
      <button class="small" aria-label="Change {@name}" on.click={@is_editing = true}>
        "Change"
      </button>
    }
    <button
      class="ghost small"
      aria-label="Withdraw {@name}"
      on.click={
        if await dialog.confirm(
          "Withdraw your claim for {@name}?",
          accept: "Withdraw it",
          is_destructive: true,
        ) {
          await Server.claims.withdraw(shown.session.id, @decision.seen)
        }
      }
    >
      "Withdraw"
    </button>
  }
  if @is_editing {
    <ChangeClaimDialog shown={shown} on.close={@is_editing = false}/>
  }
}

view ChangeClaimDialog(shown: ShownClaim, on.close) {
  live decision = calls.deciding_on(shown.verdict)
  var draft = Draft.of(shown.details)

  <dialog.Dialog aria-label="Change a claim" on.close={on.close()}>
    <form
      edits={edit @draft}
      key={shown.session.id}
      on.submit={
        await Server.claims.change(shown.session.id, @decision.seen, form)
        on.close()
      }
    >
      <ClaimFields session={shown.session} details={edit @draft}/>
      match shown.verdict {
        :waiting => {}
        :accepted => <p class="alert">"That claim has been accepted."</p>
        :returned(reason) => <p class="alert danger">"{shown.session.instructor}: “{reason}”"</p>
      }
      <FormButtons submit="Hand in again" on.cancel={on.close()}/>
    </form>
  </dialog.Dialog>
}

view ClaimFields(session: ShownSession, edit details: Draft<ClaimDetails>) {
  <hgroup>
    <h2>{session.title}</h2>
    <p>"{words.date_and_time(session.span)}, with {session.instructor}"</p>
  </hgroup>
  <Field
    label="Minutes missed"
    type="number"
    min="0"
    value={edit @details.missed}
    required
    autofocus
  />
  if @details.missed.value() is some(missed) and missed < session.span.length {
    attended = session.span.length - missed
    if minutes.is_enough(attended, session.minimum) {
      <p class="alert success">"{attended} minutes is enough. The minimum is {session.minimum}."</p>
    } else {
      <p class="alert warning">
        "{attended} minutes is below the minimum of {session.minimum}, so this visit won't count, even with another."
      </p>
    }
  }
  <Field label="Note for the instructor (optional)" value={edit @details.note}/>
}
