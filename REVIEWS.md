# Reviews

## January 9, 2027, at 394ae7b

One bug was found.

**What was tried.** The built server, by its API and in Chromium with real keys and clicks, and two scenes.
- Calls for others' records and decisions, as a visitor, a student, another instructor and the office.
- Two substitutes named at once, two in the office demoting each other, a repeat, a double click, a lost reply, an edit during a substitution, Back, a reload, and a restart after a kill.
- The edges of the dates, the minutes and midnight, mistyped dates and numbers, odd titles, notes, time zones and addresses, a phone's width, and a plan left open while a session begins and ends.
- A school of 31 topics, 3,287 sessions, 400 students and 10,000 claims, where each call that was timed took under 0.1 s. For 40 students with random weekdays and skips, the finish and every delay matched a separate model.

### Bug: a mistyped last day gives the substitute every session to the timetable's end
**Input.** It's Jan 9, 2027. Ivo has Mondays and Saturdays, filled from Jan 11 to Jul 11. In Chromium, the office opens "Name a substitute", picks Ivo and Kim, and types 01/16/2027 as the first day. As the last day it types `01/25/27`, and then it clicks the button under the list.

**The right answer.** Nothing changes until the date is corrected, and the form says what's wrong with it. NOTES.md says that a substitute runs to the timetable's end only "with no last day", and that the days have the limits of a session's date. The same slip in "First day" or in either day of "Fill the timetable" takes the button away, and "Clear from" refuses it. The office meant 4 sessions.

**What it did.** The form took it as no last day, with no warning while the cursor was in the field. The list began with the expected sessions, and the rest were out of sight until it was scrolled. The button read "Change 51 sessions", and the click gave Kim all 51, up to Jul 10. "Last day (optional): Enter the year in full." came up only with that click, beside "Changed 51 sessions."

`01/25` with no year, and `02/29/2027`, which doesn't exist, did the same. Leaving the field first brings the notice sooner, but the button still changes all 51.

### Gaps for the owner to decide
Each was seen, and none breaks NOTES.md.
1. **One claim fixes the wrong instructor on a session** (the open question in NOTES.md). Kim stands in for Ivo on Jan 7, and a student claims it before the office hears. Naming Kim is refused, Kim can't accept the claim, and Ivo, who wasn't there, can. SPEC.md gives that to the one who taught. Anyone can cause this: a stranger joined and claimed a session, and it stayed locked after the claim was returned and the account disabled, when nobody is left to withdraw it.
2. **"Find another instructor" also hands over a session that was taught earlier today.** Ivo teaches at 09:10, and is disabled once that has ended. The form opens with today, as the ticket asks, so the unclaimed morning session goes to Kim, who then decides its claims. Nothing in the list marks it as already held.
3. **A claim can wait on an instructor who never accepted their invitation,** as when the address was mistyped. Neither the claim nor the office's list points that out, until that account is disabled.
4. **Nobody can decide the waiting claims of an instructor who has left.** The office and the student are told. The student has to attend again, unless the office lets that instructor back in.
5. **The office can accept claims for a session that it didn't teach,** by naming itself the substitute for a past session that has no claim yet.
6. **After an instructor leaves, a fill is previewed and then refused.** The preview had 52 sessions, and adding them gave "ivo isn't one of the school's instructors." That doesn't say to replace Ivo's weekly times, and the office's list doesn't mention those.
7. **A session that's entered late takes today's minimum.** After a topic went from 80 to 85 minutes, its session on Jan 4 counted from 80, and one for Jan 3 that was entered afterward from 85. So the same 80 minutes count on one day and not on the day before.

## January 9, 2027, a second review, at d6d6aba

One more bug was found. The code hasn't changed since the review above, so its bug is still open too.

**What was tried.** The built server, by its API and in Chromium with real keys and clicks, where the first review hadn't looked.
- The office's forms for topics, classes and the time zone, reordering topics by mouse and by keys, and searching, sorting and filtering the students.
- Double clicks on filling, accepting, skipping and removing a weekly time, and weekdays ticked quickly or offline. Two people editing one session, a claim accepted while its student edits it, and one that arrives just before "Accept all".
- Joining with a wrong code, invitations that are repeated, withdrawn or disabled, an instructor demoted or disabled with a student's record open, and Back after signing out.
- Odd names, far-off months, and devices in other languages and time zones.
- A store that's cut short, missing, behind a link or already in use, a new ADMIN_EMAIL and one that a student has, and mail that was queued while the relay was down and the server was then killed.
- A student who skips all 2,373 sessions to come. Their plan and the staff's list each took under 0.1 s.

`stet release` passed. Its `--verify`, `stet deploy docker` and so the backups weren't tried, since this toolchain lacks the tools for them.

### Bug: a class that's typed but not picked is dropped on Save, without a word
**Input.** The school has the classes Car and Motorcycle, and two topics for everyone. Ann has Car and has completed both, so her plan says "Theory complete". In Chromium, the office opens "Add a topic", types `Helmets` as the title and `Motorcycle` in "Only for these classes", and clicks Save. It doesn't press Enter, or click the suggestion.

**The right answer.** Helmets is saved for Motorcycle, or else nothing is saved and the form says to pick a class. Either way Ann stays complete. The form says "Leave this empty if everyone needs the topic", and the field wasn't empty. The same slip in "Time zone" is refused, with "Choose a time zone from the list".

**What it did.** The dialog closed with no message, and Helmets was saved for everyone. Ann's plan went to "No date yet". Leaving the field first doesn't help: the suggestion goes and `Motorcycle` stays, so it looks like any field that's filled in. "Edit topic" does the same. A name that matches no class, `Motorbike`, followed by Enter, also saved the topic for everyone.

"Set classes" errs the other way. With Helmets properly for Motorcycle, the office types `Motorcycle` beside Ann's Car and clicks Save. The dialog closes as if that had worked, but Ann has only Car. She's still told "Theory complete", with Helmets never attended.

### More gaps for the owner to decide
Each was seen, and none breaks NOTES.md.

8. **A returned claim comes back looking new.** Ivo returns Bo's with "You were not there", and Bo hands it in again unchanged. Ivo's list shows neither the reason nor that it was ever returned, and "Accept all" accepted it with the rest.
9. **A fill of the past can't be undone.** With 2026 typed for 2027 in both days, it added 49 sessions that were never taught, and a student could claim them. The form does warn that it starts in the past. Clearing removed none, so each has to be canceled by itself, and then still shows in the timetable.
10. **A session that's added by mistake can only be canceled, and then counts as a holiday.** One at 17:00 on Monday, Jan 18 was canceled, and the next fill left out that Monday's usual 18:00 session.
11. **Clearing and filling again undoes a session's move.** One that the office had moved from Feb 1 to Feb 2 was back on Feb 1. The confirmation says that canceled sessions and those added by hand stay, and doesn't mention moved ones.
12. **The office isn't told when an invitation can't be delivered.** The relay refused the address, and only the server's log said so. That's one way into gap 3.
