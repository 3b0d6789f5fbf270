# Notes

## Open questions
None.

## Rules that must always hold
Who may see and do what:
- A **student** sees the timetable and their own records, and nothing of any other student's. They
  claim sessions, tick their weekdays and skip sessions, only for themselves.
- An **instructor** sees the timetable and every student's records, and decides the claims for the
  sessions that they taught.
- The **office** may do what an instructor may. Only the office changes the classes, the topics, the
  timetable, the school's settings and people's roles.
- Only the office names a substitute, and just the sessions that it was shown change, all of them or
  none. If that list has changed meanwhile, it's refused.
- Only the office changes my classes, no other student learns them, and changing them never touches
  my claims.
- Someone who isn't signed in sees nothing but the sign-in screens.

Forms:
- No form goes ahead while ignoring something that it shows I typed.

Counting:
- I need the topics for everyone and those of each of my classes, each once.
- I'm called complete only when every one of those has counted, and never while the school has
  classes and I have none. That goes for "if accepted" and the staff's list too.
- A claim counts for every class that needs its topic, even one that I'm given later.
- A topic counts once, however often I attend it.
- A topic counts only when a single accepted attendance meets the minimum minutes. Two partial
  visits never add up.
- A claim that's waiting doesn't count toward my finish. A second line says what the date would be
  if it were accepted.

Claims:
- Only the instructor who taught a session can accept or return claims for it. The office can't
  stand in, and nobody accepts their own claim.
- While a waiting claim's instructor is disabled or no longer on the staff, nobody can decide it. My
  plan and the claim then say so, and tell me to ask the office or attend again. The office's list
  names each such instructor, with the number of claims waiting. No date or standing changes.
- An instructor accepts just the minutes that they were shown, and can't change them.
- I have at most one claim for a session, and hand it in only if that has ended and isn't canceled.
- Only a student claims a session, and never one that they taught. A claim has at least one minute
  attended.
- Only I can change or withdraw my claim, or hand it in again once it's returned. I can't while it's
  accepted, and I never hand it in again over a reason that I haven't been shown.
- "Accept all" never accepts a claim that was returned and hasn't been accepted since. A request that
  has one is refused whole. Its instructor can still accept or return it by itself.
- Wherever the staff see such a claim waiting, it says that it was returned before, with the latest
  reason. That lasts even if I change it, or withdraw it and claim that session anew.
- While a session has any claim, its topic, time, minimum and instructor stay.
- A canceled session never has a waiting or accepted claim. So a session can be canceled just when
  all of its claims were returned, and they can't be handed in again or accepted until it's restored.

The timetable and the plan:
- There's one classroom, so no two sessions overlap, unless one is canceled.
- Clearing and filling never remove a canceled session, or put a session over one. The office can
  still restore it, or add a session by hand at its time.
- A session stays in the cycle that added it, even once the weekly time is removed.
- Naming a substitute changes nothing about a session but its instructor, and none of my dates, skips
  or completed topics.
- Naming a substitute changes a session that has begun only if the office said that the substitute
  taught it.
- A class isn't removed while a topic, a weekly time or a student has it, even a disabled one, or its
  cycle has any session, even a past or canceled one.
- Every session is long enough to meet its minimum, unless it's canceled.
- A topic's new minimum applies to each of its sessions that hasn't begun, canceled or not.
- A session that has begun isn't removed. It keeps its minimum, unless the office puts it on another
  topic or moves it to a time to come.
- My plan only sends me to sessions that haven't begun, aren't canceled, fall on a weekday that I
  ticked, and overlap no time that I've skipped and not put back, whatever the office does to the
  timetable.
- Each date that I'm shown is the earliest for just the topics that it covers. No choice of such
  sessions would give an earlier one, whichever cycle added them.
- The delay shown for skipping a session is just how far my finish would move if I skipped it.

## Other rules that someone would notice
- Dates and times are those on the school's clocks. Its time zone is UTC until the office sets it.
- A session's date shows its year if that isn't the year at the school today.
- A new student can come on every weekday.
- A skip is for the day, start and length that the session had when it was skipped. It keeps out any
  session that overlaps that time, but not one that only touches it or is moved clear of it.
- The skipped list has each session to come, not canceled, that a skip keeps out. Putting one back
  drops every skip that overlaps it, and is refused if that session has been cleared meanwhile.
- A skip that an earlier release saved takes its session's time at the next start. One whose session
  was already cleared is lost.
- Each delay is for skipping that one session alone. It isn't shown while there's no finish date.
- The plan doesn't look beyond the timetable. If a topic has no suitable session there's no date, and
  the office is told when a topic runs short.
- "Fill the timetable" in the office's list opens the main cycle if that teaches a short topic, and
  otherwise the first class's cycle that has a weekly time and teaches one.
- A topic is for everyone, for one or more classes, or an extra. Making it an extra drops its classes.
- While a field for classes shows text that hasn't been picked, its form saves nothing, and says to
  pick a class or empty the field. Spaces alone count as empty. Enter picks a class that's offered.
- A student may have several classes. Their plan then also gives each class's own finish, which
  covers the topics for everyone and that class's.
- While the school has classes, a student who has none gets a plan of the topics for everyone, which
  says that it isn't the whole plan. The office's list counts them, apart from disabled accounts and
  open invitations.
- Giving a class to the students who have none reaches just those who were listed when the office
  opened the dialog. It passes over any who have been given a class, or joined the staff, since.
- Someone who has joined the staff, or whose invitation was withdrawn, doesn't keep a class from being
  removed.
- A student may claim any session. One who has a class isn't asked about those that are only for
  other classes, and claims them from the timetable.
- Someone who needs no topics at all isn't called complete on any screen.
- A topic's earlier minimums aren't remembered. So a past session takes today's if it's entered late,
  or if it has no claims and the office changes its topic, or moves it to the future and back.
- The office is trusted to name who taught, even one of its own, until a session has a claim.
- A claim has no deadline.
- An instructor may accept a visit that was too short. It's then on record, and doesn't count.
- Returning a claim takes a reason. An instructor may change their mind either way, and a topic stops
  counting if its claim is returned.
- "Accept all" is offered when at least two waiting claims weren't returned before, and counts those.
- The mark of an earlier return is shown only to the staff, and names no instructor. It stays through
  a change to the session, which a withdrawn claim doesn't prevent. A claim that an earlier release
  saved as waiting has none, and one that it saved as returned gets one when it's waiting again.
- A canceled session's claims stay on record, and say that it was canceled. They can be withdrawn,
  and the plan doesn't ask the student to correct them.
- Someone in the office can be a session's instructor. One who has left stays on their sessions until
  the office replaces them, and plans still use those. They can't be put on another.
- A substitute gets the absent instructor's sessions from a first day to a last, both included, or
  with no last day to the timetable's end. That's those of any cycle, those added by hand and canceled
  ones, but none that has a claim, even a returned one. The days have the limits of a session's date.
- The form lists apart the sessions that have claims, which stay, and the unclaimed ones that have
  begun. Those change only with the tick that the substitute taught them. It starts unticked, and
  again whenever another field changes. If nothing would change, the form says so.
- Without that tick, a session that begins before the office confirms means that the list has
  changed. With it, that session goes to the substitute as it was shown to.
- Only an empty field means no last day. While that field has part of a date, a day that doesn't
  exist or a short year, the form says so and offers no sessions.
- The absent instructor may be disabled or no longer on the staff. The substitute is anyone else who
  could be put on a session today. The usual week stays, so filling still uses its instructors.
- "Find another instructor" in the office's list opens that form with the instructor, today and no
  last day.
- The plan points out every claim that can't be decided, even one that's too short or isn't needed.
  A topic is still "not needed if the waiting claim is accepted" while another claim could cover it.
- A topic's number is its place today among all that aren't extras, and is the same for everyone.
- A weekly time can be kept for one class, whose cycle lays that class's own topics over its times.
  The main cycle uses the other times, for each topic that's for everyone or for any class that has
  no time kept for it. No cycle teaches extras.
- Making a topic required makes it missing for everyone who hasn't attended it, even if they had
  finished.
- Two topics can't share a title, nor two classes a name. A topic that has sessions can't be removed,
  but can be made an extra.
- A session lasts up to 8 hours and ends by midnight. Its date may be up to a year past, so that a
  school can enter what it has already taught, and up to two years ahead.
- Filling the timetable covers up to a year at a time, and passes over a time that's taken or overlaps
  a canceled session. Filling from today starts from now. Only an earlier first day adds sessions
  that have already begun.
- A fill that would add a session at a weekly time of someone who is disabled or no longer on the
  staff is refused in its preview, which names them and the first such time. Times that it passes
  over don't count. The office's list names each such instructor, with their number of weekly times.
- The office fills and clears one cycle at a time. Each has its own count of sessions to come, and its
  own suggested first day and topic, which ignore canceled ones.
- Changing the topics' order or the usual week moves no session. Clearing removes only that cycle's
  sessions that haven't begun and aren't canceled.
- Students join by themselves, and instructors can also invite and disable them. Everyone chooses
  their own name, so the staff see each person's email address beside it. Students see no addresses.
