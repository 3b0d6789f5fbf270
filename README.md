# Theory Lessons Still Missing

This is a web app for a driving school that teaches its theory topics in a repeating cycle. Students hand in their attendance, and the app finds the earliest date on which they could finish every topic that their license classes need.

- **Students** claim the sessions that they attended, and tick the weekdays on which they can come. They see their finish date, the next session for each missing topic, what skipping it would cost, and what one more weekday would gain.
- **Instructors** accept or return the claims for their own sessions, and see how every student is doing.
- **The office** lists the topics and any classes, such as Car and Motorcycle, and gives students their classes. It sets the usual week, and lays the cycle over that to fill the timetable. When an instructor is away, it names a substitute.

[NOTES.md](NOTES.md) has the rules, and [AGENTS.md](AGENTS.md) says how to work on the code.

## Trying it

You need Stet, and Node 22.15 or later. Run this in the project's folder:

    ADMIN_EMAIL=office@example.com ADMIN_PASSWORD=just-for-trying stet run

Keep that terminal in view. No mail is sent, and each code and link is printed there instead, on the line after `mail: not sent`.

1. **Sign in as the office.** Open http://127.0.0.1:8080, and use that address and password.
2. **List the topics.** Open "Set-up", and press "Add the usual topics".
3. **Invite an instructor.** Open "People", press "Invite someone", and invite Ivo, at ivo@example.com, as an instructor. The terminal prints his link, which you'll need in step 8.
4. **Fill the timetable.** Open "Set-up" and then "Cycle". Press "Add a time", and save Monday at 18:00 with Ivo. Then press the button that adds the sessions, under "Fill the timetable".
5. **Enter a session that has been taught.** Open "Timetable", and press "Add a session". Save one for three days ago at 10:00, on "Lifelong learning" with Ivo.
6. **Join as a student.** Sign out, press "Create an account", and join as Ann, at ann@example.com. The terminal prints a code, so enter that and press "Join" again. Her plan opens, with a finish date about twelve weeks away.
7. **Claim the session.** Open "Attendance", press "I was there", and then "Hand in".
8. **Accept the claim.** Open Ivo's link, choose a password, and sign in as ivo@example.com. Ann's claim is on his first screen, so press "Accept".
9. **See the result.** Sign out, and sign in as Ann. "Lifelong learning" is completed, and she finishes a week sooner.

The school is saved in the folder data/. To start again with an empty one, stop the server and delete that folder. A real school should first set its name and time zone, under "Set-up" and then "School".

## Correcting a session that has claims

A substitute doesn't get a session that has a claim. If such a session has the wrong instructor:
1. The instructor who is down for it returns each of its claims. If they've left, the office first has to enable them, or put them back on the staff.
2. The office cancels the session, and adds it again with the right instructor.
3. The students claim the new session.

## Limits

- The office isn't told when an invitation can't be delivered. Only the server's log says so.
- A claim can wait on an instructor who never accepted their invitation. Nothing points that out until their account is disabled.
- A fill of the past can't be undone. Each of its sessions has to be canceled by itself, and still shows in the timetable.
- A session that's added by mistake can only be canceled. It then counts as a holiday, so later fills leave out any time that it overlaps.
- Clearing and filling again undoes a session's move, and the confirmation doesn't say so.

## What's proved

`stet prove` proves these for every input. They're about what the server saves and sends, and they take Stet's store at its word. The rules about changes don't cover rows that another release saved.

- **Counting.** A student's plan has just the topics for everyone and for their classes. One is completed just when a single accepted claim meets its session's minimum, so partial visits never add up. They're done just when none is missing, and they have a class if the school has any.
- **The plan.** For each missing topic, they're sent to the first session that hasn't begun, isn't canceled, is on a weekday that they ticked and overlaps none of their skips. Their finish is the earliest day by which such sessions cover every missing topic, and there's no date just when a topic has none. The same goes for each class's finish, and for each one in the staff's list.
- **Claims.** Only its student hands in, changes or withdraws a claim, and not while it's accepted. They can hand one in only for a session that has ended and wasn't canceled. Only the instructor who is down for the session accepts or returns it, and never their own.
- **Returned claims.** The reason for a return stays saved until the claim is next decided, and "Accept all" never accepts a claim that has such a reason.
- **Who changes what.** Only the office changes the classes, the topics, the timetable, the settings and a student's classes. Only a student changes their weekdays and skips, apart from the carrying over of an earlier release's skips.
- **The timetable.** No two sessions overlap, unless one is canceled. A session that has claims can only be canceled or restored, and a canceled one has no waiting or accepted claim. One that's canceled or has begun isn't removed. A fill puts no session over a canceled one, and clearing a cycle leaves every session that it didn't add.
- **Minimums.** A topic's new minimum reaches each of its sessions that hasn't begun and has no claims. One that has begun keeps its own, unless it's put on another topic or moved to a time to come.
- **Substitutes.** A substitute gets just the absent instructor's unclaimed sessions on the chosen days, and those that have begun only if the office says so. Nothing else changes, so students keep their completed topics, their next sessions and their finish.

## What's only tested

`stet test` runs the real page against the real server. It also plays generated histories on the server and on a plain model of the school, and compares the two. With `--scripts`, it opens the built app in Chromium, which is the only real browser that's tried. These rest on the tests:

- The page shows the right things, and its forms read all that's typed. The server knows who is signed in, and what time it is at the school.
- An allowed change goes through, and is saved as it was entered.
- Nothing that a student is sent gives away another's records. The compiler checks which code can open those rows, but not who reads their keys.
- A plan has the right delays, and the right dates for "if accepted" and for one more weekday.
- The office's notices are right, and so are the counts and the people in the staff's lists.
- A fill takes the topics in turn and uses every free time, and a clearing begins on the chosen day.
- People who act at once, screens that are out of date, lost replies and crashes lose no saved change.
- Data that earlier releases saved still opens.

Two more rules aren't proved, but are checked on every change. Every topic and class that a row names exists, and only the staff set someone else's name.

## Putting it online

For a hosting service, run `stet release --verify --target x86_64-linux-gnu` and then `stet deploy docker`, which adds a Dockerfile and out/backup. Ship everything in out/, and give it these settings. `stet doc DEPLOY BACKUPS` has the rest.
- HOST=0.0.0.0 serves other machines, and PORT is 8080 by default. HOSTS lists the names that people call it by, separated by commas, such as notes.example.com or a router's nas.lan or nas.fritz.box. The server refuses any other, apart from an address or a local name such as localhost.
- STET_BEHIND_PROXY=https says that a proxy in front of it handles TLS. With no proxy, as on a local network, set it to `none`. Passwords and cookies then travel unencrypted.
- DATA is the folder that it saves in, which has to be on a disk that lasts. After the first start, set DATA_THERE=1, so that it won't start empty if that disk is missing. Back it up with `out/backup --from FOLDER --to NEW_FOLDER`, and never with cp.
- ADMIN_EMAIL and ADMIN_PASSWORD add the first office account. Use an address that's yours, since its mail can reset the password. If nobody in the office can sign in, a new address adds another. Anyone in the office can demote or disable the others.
- SMTP is the mail relay's HOST:PORT, and SMTP_LOGIN is user:password@HOST if it needs a login. MAIL_FROM is the sender's address, and SITE_URL is where a mail's links lead.
- Anyone who can receive mail can join as a student, and then sees the timetable. To allow only invited students, set `anyone_may_join` to false in share/joining.stet.
