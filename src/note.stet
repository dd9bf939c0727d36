// What the report points out about one series. A line is one of the old calendar.
import time { Date, DayNumber }
import ./cancellations { Cancellation }

pub type Note =
  | under_way(began: DayNumber, first_day: Date)  // An earlier meeting runs on into the stage.
  | next_meeting(DayNumber)                       // The earliest meeting after a stage.
  | extra_edit(line: Int)                         // An edit matches no meeting, and is kept.
  | edit_after_end(line: Int)                     // One is left out, as its series had ended.
  | outdated(line: Int)                           // An event has a newer version.
  | unmatched(Cancellation)                       // A cancellation matches no meeting.
  | canceled_edit(line: Int, day: DayNumber)      // A canceled meeting was to move to `day`.
  | ignored(name: Text, line: Int)                // An edit of one meeting has a rule or dates.
