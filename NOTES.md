# Notes

## Open questions
The brief is silent on these. Each has the answer that the app gives today.

- **Does the school ever teach two sessions at once?** The app assumes one classroom, and refuses
  sessions that overlap. With parallel sessions, the next session for each topic could clash, and
  the plan would have to choose between them.
- **Does a claim that's still waiting count toward the finish date?** No. The date assumes nothing
  that an instructor hasn't accepted, and a second line says what it would be if they did.
- **What if the office changes a topic's minimum?** Sessions that have begun keep the minimum that
  they began with, so nobody loses a topic, and nobody gains one.
- **Who decides a claim if its instructor has left?** Nobody, since the brief allows only the
  instructor who taught. The office can enable that account for a day, or the student attends again.
- **Do all students need the same topics?** Yes. There are no license classes.

## Rules that must always hold
Who may see and do what:
- A **student** sees the timetable and their own records, and nothing of any other student's. They
  claim sessions, tick their weekdays and skip sessions, only for themselves.
- An **instructor** sees the timetable and every student's records, and decides the claims for the
  sessions that they taught.
- The **office** may do what an instructor may. Only the office changes the topics, the timetable,
  the school's settings and people's roles.
- Someone who isn't signed in sees nothing.

Counting:
- A topic counts once, however often I attend it.
- A topic counts only when a single accepted attendance meets the minimum minutes. Two partial
  visits never add up.

Claims:
- Only the instructor who taught a session can accept or return claims for it. The office can't
  stand in, and nobody accepts their own claim.
- An instructor accepts just the minutes that they were shown, and can't change them.
- I have at most one claim for a session, and only for one that has ended and wasn't canceled.
- I can't change or withdraw a claim while it's accepted.
- Once someone has claimed a session, its topic, time, minimum and instructor stay as they are.

The timetable and the plan:
- No two sessions overlap, unless one is canceled.
- Every session is long enough to meet its minimum.
- My plan only sends me to sessions that haven't begun, aren't canceled, fall on a weekday that I
  ticked, and that I haven't skipped.
- No choice of such sessions would let me finish before the date that I'm shown.
- The delay shown for skipping a session is just how far my finish would move if I skipped it.
