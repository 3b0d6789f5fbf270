# Theory Lessons Still Missing

A web app for a driving school. Students hand in their attendance, and it finds the earliest date on which they could finish every topic that their license classes need.

- **Students** claim the sessions that they attended and tick the weekdays on which they can come. They see their finish date, each class's own if they have several, the next session for each missing topic, what skipping it would cost, and what one more weekday would gain.
- **Instructors** accept or return the claims for their own sessions, and see how every student is doing.
- **The office** lists the classes and the topics, gives students their classes, sets the usual week, and lays the cycles over it to fill the timetable. When an instructor is away, it names a substitute for several days in one step. A school that has no classes has one cycle, and the same topics for everyone.

[NOTES.md](NOTES.md) has the rules.

## Correcting a session that has claims

A substitute doesn't get a session that has a claim. If such a session has the wrong instructor:
1. The instructor who is down for it returns each of its claims. If they've left, the office first has to enable them, or put them back on the staff.
2. The office cancels the session, and adds it again with the right instructor.
3. The students claim the new session.

## Starting it

    ADMIN_EMAIL=you@example.com ADMIN_PASSWORD=… stet run --watch

Open http://127.0.0.1:8081 and sign in with those. That's the office's account, and its first screen lists what to set up. Students create their own accounts, and the office invites instructors. `stet run` prints the mail in place of sending it, and needs Node 22.15 or later.

    stet test      # checks the code and runs its tests. With --scripts, it also opens the built app in Chromium
    stet prove     # proves the claims
    stet accept    # records the saved types, after they change

## What's proved

The proofs are about what the server saves and sends. How a form reads what's typed, what the page shows, the time at the school and who is signed in are only tested. So is that an allowed change goes through, and that a claim, a decision or a ticked weekday is saved as it was entered. The proofs take Stet's store at its word.

Of every change that the server can make (src/state.stet):
- Only the instructor who is down for a session accepts or returns its claims, while they're on the staff, and never their own. That it's the one who really taught is up to the office.
- Only its student hands in, changes or withdraws a claim, or sends a returned one back to waiting, and not while it's accepted. So nobody else can alter the minutes.
- A claim is handed in only by a student who didn't teach the session, once it has ended and if it wasn't canceled. It has at least one minute attended.
- When a returned claim is handed in again or withdrawn, its reason is saved. That stays as it is until the claim is next accepted or returned, and no other claim is given one.
- A claim and such a reason, or a student's classes, weekdays and skips, are saved with that student as its owner.
- While a session has claims, it can only be canceled or restored. A canceled session never has a waiting or accepted claim.
- A session that has begun isn't removed, and keeps its minimum unless the office puts it on another topic or moves it to a time to come.
- A session is only ever given its topic's minimum. A topic's new minimum reaches each of its sessions that hasn't begun and has no claims, even a canceled one.
- No two sessions overlap, unless one is canceled. That's so of a new school, and every change keeps it so.
- A canceled session is never removed, and filling the timetable puts no session over one.
- Nobody else sets a student's weekdays and skips, so no change to the timetable touches them. The one exception is that a skip which an earlier release saved is given its session's time.
- A session stays in the cycle that added it.
- Only the office changes the classes, the topics, the timetable and the settings.
- Only the office changes a student's classes, and a change that does so touches no claim.

Each of those is checked on every change too. They don't cover rows that another release saved, though a start checks those for overlaps, wrong owners, missing topics, and missing classes other than a student's.

From the saved rows to a student's progress (src/promises.stet, src/progress.stet):
- A student is sent just the topics for everyone and for each of their classes. One is marked completed just when they have an accepted claim, for one session on it, that meets the session's minimum. Otherwise it's marked waiting just when such a claim is waiting.
- For each that isn't completed, they're sent to the first saved session that suits them, if there is one. A session suits them if it hasn't begun, isn't canceled, is on a weekday that they ticked, and overlaps none of their skips.
- Their skipped list has just the sessions to come, not canceled, that overlap one of their skips.
- The finish that a student is sent is the earliest day by which the saved sessions that suit them cover every one of those topics that they're missing. There's no date just when a missing topic has no such session.
- They're done just when no topic is missing and they don't lack a class. They lack a class when the school has some and they have none, and their plan is marked just then.
- Each of their classes has a finish of its own, which is right in the same way for just the topics for everyone and for that class.
- "If accepted" says that they'd be done just when they don't lack a class, and each of their topics has a long enough claim that's accepted or waiting.
- The finish in each row that's made for the staff's list is right in the same way as the student's own (src/students.stet). Which students get a row is only tested.

Of a student's skips (src/availability.stet): skipping a session saves its time, and putting one back drops every skip that overlaps it. No other skip comes or goes, then or when a weekday is ticked, apart from those that have ended.

Of the counting and the plan (src/credit.stet, src/planner.stet):
- A topic is missing just when no single accepted visit meets its minimum. Partial visits never add up, and a second visit adds nothing.
- The session that's picked for a topic is the first that suits the student.
- Every missing topic has such a session by the finish date, and one of them has none any earlier. There's no date just when a topic has none at all.
- The delay for a skip is the number of days by which that date would move, and is never negative.
- "If accepted" counts the waiting claims too, and none that was returned or is too short. "One more weekday" ticks just that day. Neither fewer missing topics nor one more weekday can put the finish off.

Feeding a student's own records into the delays and the "if accepted" and "one more weekday" dates is only tested.

Of "Accept all" (src/reviews.stet): it never accepts a claim that stands returned, or that has the reason for an earlier return saved. That it accepts the rest, and that the staff are shown the reason, are only tested.

Of giving one class in one step (src/enrollments.stet): it changes only the listed students who have none, and gives them just that class. That it reaches them all, and that the list is the one that was shown, are only tested.

Of naming a substitute (src/substitutes.stet):
- It succeeds only for the office, and only if the list that's confirmed has just the absent instructor's sessions that have no claim, on the days that the server is sent. Those that have begun belong in it just when the office says that the substitute taught them.
- Unless the office says so, no session that has begun changes.
- Each of those then has the substitute, and the count that's sent back is that list's length. Nothing else changes about them, any other session or the rest of the school's records.
- So every student keeps their completed topics, their skipped list, the next session for each topic, and their finishes.

These are only tested: how the form lists the sessions, that its box starts unticked, the list's order, who may be a substitute, the limits on the days, refusing a list in which a session has only moved or been canceled, that a crash leaves all or none, and that the delays and the "if accepted" and "one more weekday" dates stay.

Of the cycles (src/cycle.stet):
- A class's cycle has just that class's topics. The main one has just those for everyone or for a class that has no weekly time. So each topic but the extras is in the main cycle, or in that of a class that has a time. The main cycle still needs a weekly time of its own to be taught.
- The sessions that are worked out for a fill are on that cycle's topics, and start at its weekly times. If the fill is from today or later, none has begun. That the topics take turns in order, that every free time is used, and that just those sessions are saved, are only tested.
- None of them has an instructor who is disabled or no longer on the staff. That a fill which needs no such instructor still works, and that the preview refuses whatever adding would, are only tested.
- Clearing a cycle leaves every session that it didn't add. That it clears from just the chosen day on is only tested.
- "Fill the timetable" in the office's list picks the main cycle if that teaches a topic that's running short. It picks a class's cycle only if that has a weekly time and teaches such a topic. That it does pick the first such class when the main cycle won't help, and which topics are short, are only tested.

## What's checked or only tested

- That a session's topic exists, that the classes of a topic, a student, a weekly time and a cycle exist, and that only the staff set someone else's name, are checked on every change.
- That the rest of a reply is put together from the proved parts is tested: the delays, the "if accepted" and "one more weekday" dates, a session's details, and the counts. src/model.tests plays generated claims, decisions, skips, cancellations, moves, substitutes, refills of each cycle, edits to topics, changes to students' classes, times kept for a class and waits on the real server, in three time zones. After each, it compares each student's progress, the staff's list, the count of students who have no class, the cycle to fill and each cycle's suggestion with a plain model.
- Students see only their own records. The compiler checks that only a student's own file, the staff's, the rules and the carrying over of older skips can open those rows. Their keys and indexes aren't hidden, so that no reply or refusal gives those away is tested, by comparing all that a student is sent with and without another's records. That covers waiting, accepted and returned claims, each beside every kind of the viewer's own, claims that were returned and then handed in again or withdrawn, and another student's classes. How long a reply takes isn't compared.
- That the plan, the claim and the office's list point out just the claims that nobody can decide is tested, with generated claims and instructors who leave (src/stuck_claims.tests).
- That a claim which was returned is marked, and left out of "Accept all", is tested with generated histories (src/returned_claims.tests). So are the fills and the office's list while instructors who have weekly times leave (src/vacant_times.tests).
- That no form goes ahead while it shows something that it would ignore is tested with generated steps in the class picker, and with slips typed a key at a time into each field for a date, a time or a number (src/typing.tests). Of the real browsers, that's only tried in Chromium.
- That a start carries older skips over, and opens a school from before classes as it was, is tested on stores that those releases saved (test/skips_by_id, test/before_classes).
- The rest is tested: that a topic is listed once, which sessions a student is asked about, that the staff see an address beside each name, out-of-date screens, people acting at once, lost replies, a crash, and the rest of a cycle's layout.

## The code

src/ is the server. Start with records.stet and state.stet for the data and its rules, access.stet for who may do what, and then credit.stet and planner.stet. Most other files export what a screen in site/src/ calls. share/ is for both sides.

The page uses Stet's data table, sortable list, dialogs, toasts, tabs, menus and combobox, whose MultiSelect picks a topic's or a student's classes. The month's calendar and the lists of sessions and claims aren't data tables, since they're in a fixed order and have nothing to sort or filter by. Topics, instructors and classes are few, so a single one is picked with a plain select and not the combobox. The list of classes, and of the students who are about to be given one, are short and only read, so they aren't data tables either.

## Putting it online
Stet's pages are experimental, and `stet doc KNOWN.pages` lists their known bugs.

For a hosting service, run `stet release --verify --target x86_64-linux-gnu` and then `stet deploy docker`, which adds a Dockerfile and out/backup. Ship everything in out/, and give it these settings. `stet doc DEPLOY BACKUPS` has the rest.
- HOST=0.0.0.0 serves other machines, and PORT is 8080 by default. HOSTS lists the names that people call it by, separated by commas, such as notes.example.com or a router's nas.lan or nas.fritz.box. The server refuses any other, apart from an address or a local name such as localhost.
- STET_BEHIND_PROXY=https says that a proxy in front of it handles TLS. With no proxy, as on a local network, set it to `none`. Passwords and cookies then travel unencrypted.
- DATA is the folder that it saves in, which has to be on a disk that lasts. After the first start, set DATA_THERE=1, so that it won't start empty if that disk is missing. Back it up with `out/backup --from FOLDER --to NEW_FOLDER`, and never with cp.
- ADMIN_EMAIL and ADMIN_PASSWORD add the first office account. Use an address that's yours, since its mail can reset the password. If nobody in the office can sign in, a new address adds another. Anyone in the office can demote or disable the others.
- SMTP is the mail relay's HOST:PORT, and SMTP_LOGIN is user:password@HOST if it needs a login. MAIL_FROM is the sender's address, and SITE_URL is where a mail's links lead.
- Anyone who can receive mail can join as a student, and then sees the timetable. To allow only invited students, set `anyone_may_join` to false in share/joining.stet.
