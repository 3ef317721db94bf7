// logfill STATION --week DATE --out FILE
//
// Fills the song slots of a week's program log from the library server at LIBRARY_URL.
import cli
import io
import settings
import system
import web
import ./clocks { Category, Slot, WeekStart }
import ./filled { Filled }
import ./filler { Job }
import ./library { Library }
import ./report
import ./station { Station }

// Fills the song slots of a week's program log, from the library server at LIBRARY_URL.
data Options {
  station: cli.File,  // a JSON file with the sound codes, rules and clocks
  week: WeekStart,    // the first of the seven days, such as 2027-01-11
  out: cli.File,      // where to save the log, as CSV
}

Options is cli.Cli { station as "STATION", week as "--week DATE" }

// The ways that a run can fail. Each one holds the message for the user.
type Failure = bad_input(Text) | library_failed(Text) | write_failed(Text)

fn read_station(options: Options) -> Station {
  path = options.station.path()
  contents = io.read(path) catch e { fail Failure.bad_input("{e}") }
  is_overwritten = io.is_same_file(path, options.out.path()) catch e {
    fail Failure.bad_input("{e}")
  }

  if is_overwritten { fail Failure.bad_input("--out is the station file") }

  station.parse(contents) catch e { fail Failure.bad_input("in the station file, {e.message}") }
}

fn library_site() -> web.Site {
  setting = settings.url("LIBRARY_URL") catch e { fail Failure.bad_input("{e}") }
  url = setting else fail Failure.bad_input("LIBRARY_URL isn't set")
  web.site(url) catch e {
    fail Failure.bad_input("LIBRARY_URL: {e.operator_message()}")
  }
}

fn fill_week(setup: Station, slots: [Slot], edit songs: Library) -> Filled {
  claim if succeeds {
    result.log.rules == setup.rules and result.log.slots.size == slots.size
  }

  var song_ids = Map<Category, List<Text>>()
  for slot in slots {
    if not song_ids.has(slot.category) { song_ids[slot.category] = songs.song_ids(slot.category) }
  }

  job = Job {
    rules: setup.rules,
    max_steps_back: setup.max_steps_back,
    slots: slots.map(slot => slot.category),
    song_ids,
  }

  filler.fill(job, edit songs)
}

// Returns true if every slot was filled.
fn run(options: Options) -> Bool {
  // The log is only saved after the whole week has been worked out.
  claim before io.save(_, _) { fill_week returned _ }

  setup = read_station(options)
  slots = clocks.week_slots(setup.clocks, options.week)
  var songs = Library(library_site(), setup.request_limit, setup.codebook)
  filled = fill_week(setup, slots, edit songs) catch e { fail Failure.library_failed(e.message) }
  for id, reason in songs.skipped { Log.line(line_for(report.skipped_song(id, reason))) }

  io.save(options.out.path(), report.log_csv(slots, filled)) catch e {
    fail Failure.write_failed("can't save the log: {e}")
  }

  io.write_stdout(report.summary(slots, filled.gaps)) catch e {
    fail Failure.write_failed("the log was saved, but its summary couldn't be printed: {e}")
  }

  filled.gaps.is_empty()
}

// Escapes any control characters, since a message may quote the library server.
fn line_for(message: Str) -> LogLine { "logfill: {system.unquoted_line(message)}" }

fn main() -> u8 {
  options = cli.read<Options>("logfill") catch e { return cli.report(e) }
  is_full = run(options) catch failure {
    return match failure {
      :bad_input(message) => io.report(2, line_for(message))
      :library_failed(message) => io.report(3, line_for(message))
      :write_failed(message) => io.report(4, line_for(message))
    }
  }

  if is_full { 0 } else { 1 }
}
