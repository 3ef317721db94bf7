// logfill STATION --week DATE --out FILE [--after LOG]
//
// Fills the song slots of a week's program log from the library server at LIBRARY_URL.
import cli
import io
import rate_limit
import settings
import system
import web
import ./clocks { Category, Slot, WeekStart }
import ./filled { Filled }
import ./filler { Job }
import ./last_week { LastWeek }
import ./library { Library }
import ./library_server { LibraryFailure, LibraryServer }
import ./log_reader
import ./outage { Outage }
import ./pacer { Pacer }
import ./report
import ./song_record { Metadata }
import ./songs { Song }
import ./station { Station }

// Fills the song slots of a week's program log, from the library server at LIBRARY_URL.
data Options {
  station: cli.File,  // a JSON file with the sound codes, rules and clocks
  week: WeekStart,    // the first of the seven days, such as 2027-01-11
  out: cli.File,      // where to save the log, as CSV
  after: cli.File?,   // last week's log, to carry its rules and rotations over
}

Options is cli.Cli {
  station as "STATION", week as "--week DATE", after as "--after LOG"
}

// The ways that a run can fail. Each one holds the message for the user.
type Failure = bad_input(Text) | library_failed(Text) | write_failed(Text)

// Only `run` changes a file, and only by saving the log whole.
claim never uses files except [files.read, io.is_same_file, io.save]
claim never uses io.save except [run]

// Every try of every request goes through the one Library's pacer, which keeps to the request
// limit.
claim never uses network except [Pacer.send, Pacer.count_try]
claim never uses web.Client.request except [LibraryServer.get]
claim never uses LibraryServer.get except [LibraryServer.song_ids, LibraryServer.fetch_record]
claim never uses Pacer.new except [LibraryServer.new]
claim never uses LibraryServer.new except [Library.new]
claim never uses Library.new except [run]

// Every song that's played or tried was made from a reply of the library server.
claim never uses Song.new except [Metadata.song]
claim never uses Metadata.song except [Library.fetch_song]

// Reads a file that the new log mustn't replace. `name` says what it is, for the message.
fn read_input(file: cli.File, name: Str, out: cli.File) -> List<u8> {
  contents = io.read(file.path()) catch e { fail Failure.bad_input("{e}") }
  is_overwritten = io.is_same_file(file.path(), out.path()) catch e {
    fail Failure.bad_input("{e}")
  }

  if is_overwritten { fail Failure.bad_input("--out is {name}") }
  contents
}

fn read_station(options: Options) -> Station {
  claim if succeeds {
    any io.read(path) returned contents {
      path == options.station.path() and any station.parse(source) returned setup {
        source == contents and identical(result, setup)
      }
    }
  }

  contents = read_input(options.station, "the station file", options.out)
  station.parse(contents) catch e { fail Failure.bad_input("in the station file, {e.message}") }
}

fn read_last_week(options: Options, setup: Station) -> Frozen<LastWeek> {
  claim if succeeds {
    match options.after {
      none => result.rows.is_empty()
      some(given) => any io.read(path) returned source {
        path == given.path() and any log_reader.parse(parsed, week, codebook) returned found {
          parsed == source
            and week == options.week
            and identical(codebook, setup.codebook)
            and identical(result, found.last_week)
        }
      }
    }
  }

  claim if succeeds { spares_last_week(options, options.out.path()) }

  file = options.after else return LastWeek([])
  contents = read_input(file, "last week's log", options.out)
  reading = log_reader.parse(contents, options.week, setup.codebook) catch e {
    fail Failure.bad_input("in last week's log, {e.message}")
  }

  for code, row in reading.undefined_codes { Log.line(line_for(report.undefined_code(code, row))) }
  reading.last_week
}

fn library_site() -> web.Site {
  setting = settings.url("LIBRARY_URL") catch e { fail Failure.bad_input("{e}") }
  url = setting else fail Failure.bad_input("LIBRARY_URL isn't set")
  web.site(url) catch e {
    fail Failure.bad_input("LIBRARY_URL: {e.operator_message()}")
  }
}

fn fill_week(
  setup: Station,
  last_week: Frozen<LastWeek>,
  slots: [Slot],
  edit song_library: Library,
) -> Filled {
  claim if succeeds {
    result.log.rules == setup.rules and result.log.slots.size == slots.size
  }

  claim if succeeds { identical(result.log.last_week, last_week) }
  claim if succeeds {
    identical(song_library.codebook, old song_library.codebook)
      and is_filled_from(song_library, slots, result)
  }

  claim if succeeds { keeps_named_songs(slots, result) }

  // A list is only asked for if a slot has that category.
  claim before LibraryServer.song_ids(_, asked) {
    any slot in slots { slot.source is :category(name) and name == asked }
  }

  // The limit on going back is the station's, and there's one search to spend it on.
  claim filler.fill.calls.size <= 1
  claim before filler.fill<Library>(job, _) { job.max_steps_back == setup.max_steps_back }

  // Each song that was skipped has been checked for an outage.
  claim if succeeds {
    any outage.confirm_skips(checked) returned _ {
      identical(checked.skipped, song_library.skipped)
    }
  }

  var song_ids = Map<Category, List<Text>>()
  for at, slot in slots {
    invariant every done in slots[..at] {
      if done.source is :category(name) { song_ids.has(name) }
    }

    invariant every category, ids in song_ids { was_listed(category, ids) }

    if slot.source is :category(name) and not song_ids.has(name) {
      song_ids[name] = song_library.song_ids(name)
    }
  }

  job = Job {
    rules: setup.rules,
    last_week,
    max_steps_back: setup.max_steps_back,
    slots: slots.map(slot => slot.source),
    song_ids,
  }

  filled = filler.fill(job, edit song_library)
  outage.confirm_skips(edit song_library)
  filled
}

// Returns true if every slot was filled.
fn run(options: Options) -> Bool {
  // Each step is given what was read, and is taken once.
  claim does_each_step_once()
  claim before read_last_week(asked, setup) { identical(asked, options) and is_station_read(setup) }
  claim before Library.new(_, request_limit) { is_station_limit(request_limit) }
  claim before fill_week(setup, last_week, _, _) {
    is_station_read(setup) and is_last_week_read(last_week)
  }

  // All that's saved is the log that was asked for.
  claim before io.save(path, text) {
    path == options.out.path()
      and spares_last_week(options, path)
      and is_week_worth_saving()
      and is_log_of(text, options.week)
  }

  claim if succeeds { io.save returned _ and reports_on_log(is_full: result) }

  setup = read_station(options)
  last_week = read_last_week(options, setup)
  slots = clocks.week_slots(setup.clocks, options.week)
  var song_library = Library(library_site(), setup.request_limit, setup.codebook)
  filled = fill_week(setup, last_week, slots, edit song_library) catch e {
    fail Failure.library_failed(match e {
      LibraryFailure(failure) => report.library_failure(failure)
      Outage(found) => report.server_outage(found, slots)
    })
  }

  if filled.lacks_usable_songs() {
    fail Failure.library_failed(report.no_usable_song(song_library.skipped))
  }

  for id, reason in song_library.skipped { Log.line(line_for(report.skipped_song(id, reason))) }

  io.save(options.out.path(), report.log_csv(slots, filled)) catch e {
    fail Failure.write_failed("can't save the log: {e}")
  }

  io.write_stdout(report.summary(slots, filled.gaps)) catch e {
    fail Failure.write_failed("the log was saved, but its summary couldn't be printed: {e}")
  }

  filled.gaps.is_empty()
}

// Escapes any control characters, since a message may quote the library server.
fn line_for(message: Str) -> LogLine { "logfill: {system.unquoted_line(message)}" }

fn main() -> u8 {
  options = cli.read<Options>("logfill") catch e { return cli.report(e) }
  is_full = run(options) catch failure {
    return match failure {
      :bad_input(message) => io.report(2, line_for(message))
      :library_failed(message) => io.report(3, line_for(message))
      :write_failed(message) => io.report(4, line_for(message))
    }
  }

  if is_full { 0 } else { 1 }
}

// ## A run, as the claims state it

// Each input is read once, the requests share one count, and one week is filled.
spec fn does_each_step_once() -> Bool {
  read_station.calls.size <= 1
    and read_last_week.calls.size <= 1
    and Library.new.calls.size <= 1
    and fill_week.calls.size <= 1
}

spec fn is_station_read(given: Station) -> Bool {
  last read_station returned setup and identical(given, setup)
}

spec fn is_station_limit(request_limit: rate_limit.WindowLimit) -> Bool {
  last read_station returned setup and request_limit == setup.request_limit
}

spec fn is_last_week_read(given: Frozen<LastWeek>) -> Bool {
  last read_last_week returned last_week and identical(given, last_week)
}

// The path has been checked not to be last week's log.
spec fn spares_last_week(options: Options, path: Path) -> Bool {
  if options.after is some(file) {
    any io.is_same_file(first, second) returned false { first == file.path() and second == path }
  }
}

// The whole week has been worked out. Unless it has no slots, one of them has a song or was blocked
// by a rule.
spec fn is_week_worth_saving() -> Bool {
  last fill_week returned filled and (filled.log.slots.is_empty() or filled.has_found_a_song())
}

// The text is the log of that week, by this station's clocks, rules and sound codes.
spec fn is_log_of(text: [u8], week: WeekStart) -> Bool {
  any read_station returned setup {
    any fill_week(_, _, slots, song_library) returned filled {
      clocks.is_week_of(slots, setup.clocks, week)
        and filled.log.rules == setup.rules
        and identical(song_library.codebook, setup.codebook)
        and keeps_named_songs(slots, filled)
        and report.spells_log(text, slots, filled)
    }
  }
}

// What's printed and returned is about the log that was saved.
spec fn reports_on_log(is_full: Bool) -> Bool {
  any fill_week(_, _, slots, _) returned filled {
    io.printed() == report.summary(slots, filled.gaps)
      and is_full == every slot in filled.log.slots { slot is not none }
  }
}

// The log was filled for these slots' sources, with the songs that the server listed for each
// category.
spec fn is_filled_from(song_library: Library, slots: [Slot], filled: Filled) -> Bool {
  any filler.fill<Library>(job, _) returned _ {
    job.is_met_by(filled, song_library)
      and job.slots.size == slots.size
      and every at, slot in slots {
        job.slots[at] == slot.source
          and if slot.source is :category(name) {
            job.song_ids.get(name) is some(ids) and was_listed(name, ids)
          }
      }
  }
}

// A slot that names its song has that one or none.
spec fn keeps_named_songs(slots: [Slot], filled: Filled) -> Bool {
  every at, slot in slots {
    if slot.source is :song(id) and filled.log.slots.get(at) is some(some(song)) { song.id == id }
  }
}

spec fn was_listed(category: Category, ids: [Text]) -> Bool {
  any LibraryServer.song_ids(_, asked) returned listed { asked == category and listed == ids }
}
