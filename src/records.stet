// The rows that the server saves. A form shows the message that follows each `where`.

pub type UserName = Text
  where not it.is_blank() and it.char_count() <= 100, "Enter a name of up to 100 characters."

pub type Title = Text
  where not it.is_blank() and it.char_count() <= 80, "Enter a title of up to 80 characters."

pub type Minutes = Int where 1 <= it <= 480, "Enter from 1 to 480 minutes."

// The cycle teaches the required topics in the order of their positions. Any other topic is an
// extra, which is scheduled by hand and isn't needed to finish.
pub data Topic { title: Title, minimum: Minutes, is_required: Bool, position: Int }

// `zone` is a name from the tz database. The timetable's dates and times are those on its clocks.
pub data School { name: UserName = "Theory lessons", zone: Text = "UTC" }
