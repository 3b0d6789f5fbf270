# Reviews

## January 9, 2027, at 394ae7b

One bug was found.

**What was tried.** The built server, by its API and in Chromium with real keys and clicks, and two scenes.
- Calls for others' records and decisions, as a visitor, a student, another instructor and the office.
- Two substitutes named at once, two in the office demoting each other, a repeat, a double click, a lost reply, an edit during a substitution, Back, a reload, and a restart after a kill.
- The edges of the dates, the minutes and midnight, mistyped dates and numbers, odd titles, notes, time zones and addresses, a phone's width, and a plan left open while a session begins and ends.
- A school of 31 topics, 3,287 sessions, 400 students and 10,000 claims, where each call that was timed took under 0.1 s. For 40 students with random weekdays and skips, the finish and every delay matched a separate model.

### Bug: a mistyped last day gives the substitute every session to the timetable's end
**Input.** It's Jan 9, 2027. Ivo has Mondays and Saturdays, filled from Jan 11 to Jul 11. In Chromium, the office opens "Name a substitute", picks Ivo and Kim, and types 01/16/2027 as the first day. As the last day it types `01/25/27`, and then it clicks the button under the list.

**The right answer.** Nothing changes until the date is corrected, and the form says what's wrong with it. NOTES.md says that a substitute runs to the timetable's end only "with no last day", and that the days have the limits of a session's date. The same slip in "First day" or in either day of "Fill the timetable" takes the button away, and "Clear from" refuses it. The office meant 4 sessions.

**What it did.** The form took it as no last day, with no warning while the cursor was in the field. The list began with the expected sessions, and the rest were out of sight until it was scrolled. The button read "Change 51 sessions", and the click gave Kim all 51, up to Jul 10. "Last day (optional): Enter the year in full." came up only with that click, beside "Changed 51 sessions."

`01/25` with no year, and `02/29/2027`, which doesn't exist, did the same. Leaving the field first brings the notice sooner, but the button still changes all 51.

### Gaps for the owner to decide
Each was seen, and none breaks NOTES.md.
1. **One claim fixes the wrong instructor on a session** (the open question in NOTES.md). Kim stands in for Ivo on Jan 7, and a student claims it before the office hears. Naming Kim is refused, Kim can't accept the claim, and Ivo, who wasn't there, can. SPEC.md gives that to the one who taught. Anyone can cause this: a stranger joined and claimed a session, and it stayed locked after the claim was returned and the account disabled, when nobody is left to withdraw it.
2. **"Find another instructor" also hands over a session that was taught earlier today.** Ivo teaches at 09:10, and is disabled once that has ended. The form opens with today, as the ticket asks, so the unclaimed morning session goes to Kim, who then decides its claims. Nothing in the list marks it as already held.
3. **A claim can wait on an instructor who never accepted their invitation,** as when the address was mistyped. Neither the claim nor the office's list points that out, until that account is disabled.
4. **Nobody can decide the waiting claims of an instructor who has left.** The office and the student are told. The student has to attend again, unless the office lets that instructor back in.
5. **The office can accept claims for a session that it didn't teach,** by naming itself the substitute for a past session that has no claim yet.
6. **After an instructor leaves, a fill is previewed and then refused.** The preview had 52 sessions, and adding them gave "ivo isn't one of the school's instructors." That doesn't say to replace Ivo's weekly times, and the office's list doesn't mention those.
7. **A session that's entered late takes today's minimum.** After a topic went from 80 to 85 minutes, its session on Jan 4 counted from 80, and one for Jan 3 that was entered afterward from 85. So the same 80 minutes count on one day and not on the day before.
