// How a claim is shown, to its student and to the staff.
import ../../share/minutes
import ../../src/claims { ShownClaim }
import ./words

pub fn attended(shown: ShownClaim) -> Int { shown.session.span.length - shown.details.missed }

pub fn is_enough(shown: ShownClaim) -> Bool {
  minutes.is_enough(attended(shown), shown.session.minimum)
}

pub view VerdictBadge(shown: ShownClaim) {
  match shown.verdict {
    :waiting => <span class="badge warning verdict">"Waiting"</span>
    :returned(_) => <span class="badge danger verdict">"Returned"</span>
    :accepted if is_enough(shown) => <span class="badge success verdict">"Accepted"</span>
    :accepted => <span class="badge verdict">"Accepted, too short"</span>
  }
}

// The minutes attended, as a bar with a mark at the minimum.
pub view MinutesBar(shown: ShownClaim) {
  live length = shown.session.span.length
  live shortfall = shown.session.minimum - attended(shown)

  <div class="minutes" class.short={not is_enough(shown)}>
    <small>
      "{attended(shown)} of {@length} min"
      if not is_enough(shown) { ", {@shortfall} too few" }
    </small>
    <div class="bar" aria-hidden="true">
      <span class="filled" style.width="{attended(shown) * 100 / @length}%"></span>
      <span class="mark" style.left="{shown.session.minimum * 100 / @length}%"></span>
    </div>
  </div>
}

// The staff are also told of an earlier return. That has no name, since the session's instructor
// may have changed while the claim was withdrawn.
pub view StaffRemarks(shown: ShownClaim) {
  <Remarks shown={shown}/>
  if shown.returned_before is some(reason) {
    <small class="remark danger returned-before">"Returned before: “{reason}”"</small>
  }
}

// What the student and the instructor have written on a claim, and whatever is holding it up.
pub view Remarks(shown: ShownClaim) {
  if not shown.details.note.is_blank() { <small class="remark">"“{shown.details.note}”"</small> }
  if shown.verdict is :returned(reason) {
    <small class="remark danger">"{shown.session.instructor}: “{reason}”"</small>
  }
  if shown.session.is_canceled { <small class="remark">"The session was canceled."</small> }
  if shown.is_stuck {
    <small class="remark danger">"This claim {words.why_stuck(shown.session)}"</small>
  }
}
