// The command line and the files. Nothing is written until the whole calendar has been converted.
import cli
import io
import system
import time
import ./details
import ./ical
import ./report
import ./rewrite
import ./stage { Stage }
import ./zones

// Rewrites an iCalendar file as plain weekly series and single events.
data Options {
  calendar: cli.File,       // the old calendar
  from: time.Date?,         // the first day of a stage, which has no meeting from outside it
  until: time.Date,         // the last day of any series, as in 2027-12-31
  out: cli.File?,           // where to save the new calendar, in place of standard output
  report: cli.File?,        // where to save the report, in place of standard error
  max_interval: Weeks = 1,  // the most weeks between a series' meetings that the new tool allows
  zone: Text?,              // the company's time zone, for all-day and floating series
  drop: List<Name>,         // a property to leave out of every event
} where (from else until) <= until, "--from is after --until"

type Weeks = Int where it >= 1, "must be at least 1"

const name_chars = ascii_set_where(c => c is 'A'..='Z' | 'a'..='z' | '0'..='9' | '-')

type Name = Text
  where not it.is_empty() and it.skip(0, name_chars) == it.size,
    "must be a name of ASCII letters, digits and hyphens"

Options is cli.Cli {
  calendar as "CALENDAR",
  from as "--from DATE",
  until as "-u --until DATE",
  out as "-o --out FILE",
  report as "-r --report FILE",
  max_interval as "--max-interval WEEKS",
  zone as "--zone NAME",
  drop as "--drop NAME"
}

claim never uses files except [files.read, io.save_or_print]
claim never uses io.save_or_print except [run]

// Two of the named files are the same one.
type Clash { message: Text }

fn run(options: Options) {
  // Nothing is saved until the calendar has been converted, and never in a file that was found to
  // be it.
  claim before io.save_or_print(output, _) {
    rewrite.convert returned _
      and if output is some(path) {
        io.is_same_file(path, options.calendar.path()) returned false
      } else {
        true
      }
  }

  old_path = options.calendar.path()
  out = options.out?.path()
  report_path = options.report?.path()
  refuse_same(out, old_path, "--out is the old calendar")
  refuse_same(report_path, old_path, "--report is the old calendar")
  refuse_same(report_path, out, "--report is the new calendar")

  settings = rewrite.Settings {
    stage: Stage { from: options.from, until: options.until },
    max_interval: options.max_interval,
    zone: options.zone,
    dropped: Set.of(options.drop.map(name => name.upper_ascii())),
  }

  conversion = rewrite.convert(io.reader(old_path).read_all(), settings)
  report_before = stat_of(report_path)
  io.save_or_print(out, add => add(conversion.calendar))

  // If --out didn't exist before, it couldn't be compared until now. Standard output has no path
  // within the limits, so its file only shows by having just been written to.
  refuse_same(report_path, out, "--report is the new calendar")
  if out is none and was_written(report_before, stat_of(report_path), conversion.calendar.size) {
    fail Clash { message: "--report is the new calendar" }
  }

  text = report.write(conversion, settings.stage)
  if report_path is none {
    if Stderr.write(text) is :failed(reason) { fail io.error("standard error", reason) }
  } else {
    io.save_or_print(report_path, add => add(text))
  }
}

fn refuse_same(output: Path?, other: Path?, message: Str) {
  if output is some(first) and other is some(second) and io.is_same_file(first, second) {
    fail Clash { message }
  }
}

fn stat_of(path: Path?) -> io.Stat? { io.stat(try path) }

// Whether a file has had `size` bytes added, or written over its start. The size tells that from
// another program's writing to it.
fn was_written(before: io.Stat?, after: io.Stat?, size: Size) -> Bool {
  (some(earlier), some(now)) = (before, after) else return false
  now.kind is :file
    and now.is_same_file(earlier)
    and now != earlier
    and (now.size - size == earlier.size or now.size == max(earlier.size, size))
}

fn complain(exit_code: u8, message: Str) -> u8 {
  io.report(exit_code, "plaincal: {system.unquoted_line(message)}")
}

fn main() -> u8 {
  options = cli.read<Options>("plaincal") catch e { return cli.report(e) }
  run(options) catch failure {
    return match failure {
      ical.Problem(problem) => complain(1, "line {problem.line}: {problem.message}")
      zones.UnknownZone(zone) => complain(
        2,
        "--zone \"{zone.name}\" is neither a VTIMEZONE of the calendar nor an IANA zone",
      )
      details.Needed(needed) => complain(
        2,
        "--drop {needed.name} can't be used, since meetings keep their UIDs, times, rooms and guests",
      )
      Clash(clash) => complain(2, clash.message)
      io.Error(error) => complain(2, "{error}")
    }
  }

  0
}
