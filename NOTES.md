# Notes

The rules are by subject. Those under **Always** must always hold, and outrank a ticket that doesn't
name them. Those under **Also** are the others that someone would notice, and that neither SPEC.md
nor README.md gives. "I" is a student.

## Who may see and do what
**Always**
- A student sees the timetable and their own records, and nothing of any other student's, not even
  their classes. They claim sessions, tick their weekdays and skip sessions, only for themselves.
- An instructor sees the timetable and every student's records.
- The office may do what an instructor may. Only the office changes the classes, the topics, the
  timetable, the school's settings, people's roles and a student's classes.
- Someone who isn't signed in sees nothing but the sign-in screens.

**Also**
- Instructors can invite, disable and enable students.
- Everyone chooses their own name, so the staff see each person's email address beside it. Students
  see no addresses.

## Forms
**Always**
- No form goes ahead while ignoring something that it shows was typed.

**Also**
- While a field for classes shows text that hasn't been picked, its form says to pick a class or
  empty the field. Spaces alone count as empty. Enter picks a class that's offered.

## Topics and classes
**Always**
- I need the topics for everyone and those of each of my classes, each once.
- A topic counts once, however often I attend it, and only when a single accepted attendance meets
  the minimum minutes. Two partial visits never add up.
- I'm called complete only when every topic that I need has counted, and never while the school has
  classes and I have none. That goes for "if accepted" and the staff's list too.
- Changing my classes never touches my claims. A claim counts for every class that needs its topic,
  even one that I'm given later.
- A class isn't removed while a topic, a weekly time or a student has it, even a disabled one, or its
  cycle has any session, even a past or canceled one.

**Also**
- A topic is for everyone, for one or more classes, or an extra. Making it an extra drops its
  classes. Making it required makes it missing for everyone who hasn't attended it, even if they had
  finished.
- A topic's number is its place today among all that aren't extras, and is the same for everyone.
- Two topics can't share a title, nor two classes a name. A topic that has sessions can't be removed,
  but can be made an extra.
- A student who has several classes also gets each class's own finish, which covers the topics for
  everyone and that class's.
- While the school has classes, a student who has none gets a plan of the topics for everyone, which
  says that it isn't the whole plan. The office's list counts them, apart from disabled accounts and
  open invitations.
- Giving a class to the students who have none reaches just those who were listed when the office
  opened the dialog. It passes over any who have been given a class, or joined the staff, since.
- Someone who has joined the staff, or whose invitation was withdrawn, doesn't keep a class from being
  removed.
- Someone who needs no topics at all isn't called complete on any screen.

## Claims
**Always**
- Only a student claims a session, and never one that they taught. I have at most one claim for a
  session, and hand it in only if that has ended and isn't canceled. It has at least one minute
  attended.
- Only I can change or withdraw my claim, and I can't while it's accepted.
- Only the instructor who taught a session can accept or return claims for it. The office can't
  stand in, and nobody accepts their own claim.
- An instructor accepts just the minutes that they were shown, and can't change them.
- While a session has any claim, its topic, time, minimum and instructor stay.
- A canceled session never has a waiting or accepted claim. So a session can be canceled just when
  all of its claims were returned, and they can't be handed in again or accepted until it's restored.

**Also**
- A student may claim any session, with no deadline. One who has a class isn't asked about those that
  are only for other classes, and claims them from the timetable.
- An instructor may accept a visit that was too short. It's then on record, and doesn't count.
- An instructor may change their mind either way, and a topic stops counting if its claim is
  returned. Returning a claim takes a reason.
- A canceled session's claims stay on record, and say that it was canceled. They can be withdrawn,
  and the plan doesn't ask the student to correct them.

## Returned claims
**Always**
- Only I can hand in my returned claim again, and never over a reason that I haven't been shown.
- A returned claim is marked until it's accepted, even if I change it, or withdraw it and claim that
  session anew. Wherever the staff see it waiting, it says that it was returned before, with the
  latest reason. Its instructor can accept or return it only by itself: "Accept all" never accepts
  it, and a request that has one is refused whole.

**Also**
- "Accept all" is offered when at least two waiting claims have no mark, and counts those.
- The mark is shown only to the staff, and names no instructor. It stays through a change to the
  session, which a withdrawn claim doesn't prevent. A claim that an earlier release saved as waiting
  has none, and one that it saved as returned gets one when it's waiting again.

## Minimums
**Always**
- Every session is long enough to meet its minimum, unless it's canceled.
- A session that hasn't begun follows its topic's minimum, canceled or not. Once it has begun it
  keeps the one that it has, unless the office puts it on another topic or moves it to a time to
  come. Earlier minimums aren't remembered, so it then takes today's, even if it's moved back. So
  does a past session that's entered late.

## The timetable
**Always**
- There's one classroom, so no two sessions overlap, unless one is canceled.
- A session that has begun isn't removed.
- Clearing and filling never remove a canceled session, or put a session over one. The office can
  still restore it, or add a session by hand at its time.
- A session stays in the cycle that added it, even once the weekly time is removed.

**Also**
- Dates and times are those on the school's clocks. Its time zone is UTC until the office sets it.
- A session's date shows its year if that isn't the year at the school today.
- A session lasts up to 8 hours and ends by midnight. Its date may be up to a year past, so that a
  school can enter what it has already taught, and up to two years ahead.
- The office is trusted to name who taught, even one of its own, until a session has a claim.
- A weekly time can be kept for one class, whose cycle lays that class's own topics over its times.
  The main cycle uses the other times, for each topic that's for everyone or for any class that has
  no time kept for it. No cycle teaches extras.
- The office fills and clears one cycle at a time. Each has its own count of sessions to come, and its
  own suggested first day and topic, which ignore canceled ones.
- Filling covers up to a year at a time, and passes over a time that's taken. Filling from today
  starts from now. Only an earlier first day adds sessions that have already begun.
- Clearing removes only that cycle's sessions that haven't begun and aren't canceled. Changing the
  topics' order or the usual week moves no session.
- The office is told when a topic runs short. "Fill the timetable" in its list opens the main cycle if
  that teaches a short topic, and otherwise the first class's cycle that has a weekly time and teaches
  one.

## The plan
**Always**
- My plan only sends me to sessions that haven't begun, aren't canceled, fall on a weekday that I
  ticked, and overlap no time that I've skipped and not put back, whatever the office does to the
  timetable.
- Each date that I'm shown is the earliest for just the topics that it covers. No choice of such
  sessions would give an earlier one, whichever cycle added them.
- A claim that's waiting doesn't count toward my finish. A second line says what the date would be
  if it were accepted.
- The delay shown for skipping a session is just how far my finish would move if I skipped it.

**Also**
- A new student can come on every weekday.
- Each delay is for skipping that one session alone. It isn't shown while there's no finish date.
- A skip is for the day, start and length that the session had when it was skipped. It keeps out any
  session that overlaps that time, but not one that only touches it or is moved clear of it.
- The skipped list has each session to come, not canceled, that a skip keeps out. Putting one back
  drops every skip that overlaps it, and is refused if that session has been cleared meanwhile.
- A skip that an earlier release saved takes its session's time at the next start. One whose session
  was already cleared is lost.

## Substitutes
**Always**
- Only the office names a substitute. Just the sessions that it was shown change, all of them or
  none, and it's refused if that list has changed meanwhile. Nothing changes but their instructor, so
  none of my dates, skips or completed topics do.
- A session that has begun changes only if the office ticks that the substitute taught it. So one
  that begins before the office confirms has changed the list, unless that's ticked.

**Also**
- A substitute is anyone who could be put on a session today, other than the absent instructor. They
  get that instructor's sessions of any cycle, those added by hand and canceled ones, but none that
  has a claim, even a returned one.
- That runs from a first day to a last, both included, which have the limits of a session's date. If
  the last day's field is empty, it runs to the timetable's end. While that has part of a date, a day
  that doesn't exist or a short year, the form says so and offers no sessions.
- The form lists apart the sessions that have claims, and the others that have begun. The tick starts
  off, and again whenever another field changes. If nothing would change, the form says so.

## Instructors who have left
That's anyone who is disabled or no longer on the staff.

**Always**
- Nobody can decide the claims that are waiting for them, which count as waiting all the same. My
  plan and the claim say so, and tell me to ask the office or attend again. The office's list names
  each such instructor, with the number of claims waiting.

**Also**
- The plan points out each such claim, even one that's too short or isn't needed. A topic is "not
  needed if the waiting claim is accepted" while another claim could cover it.
- They can't be put on a session, but stay on theirs, which plans use, until the office replaces
  them. "Find another instructor" in its list opens the substitute's form with them as the absent
  one, from today and with no last day.
- A fill that would add a session at one of their weekly times is refused in its preview, which names
  them and the first such time. Times that it passes over don't count. The office's list names each
  such instructor, with their number of weekly times.
