// What the staff read: the log as CSV, its summary, the lines about skipped songs and undefined
// codes, and why the library server gave no log.
import csv
import printf
import ./clocks { Slot, Source }
import ./filled { Filled, Gap }
import ./library_server { LibraryFailure }
import ./outage { Outage }
import ./skip_reason { SkipReason }

const slot_columns: List<Text> = ["date", "day", "time", "category"]
const song_columns: List<Text> = ["song_id", "title", "artist", "sound_code", "tempo", "voice"]
const byte_order_mark = "\u{feff}"  // Excel needs this to show accented letters.

// Returns a row for each slot, whether it's filled or empty.
pub fn log_csv(slots: [Slot], filled: Filled) -> Text {
  claim spells_log(result, slots, filled)

  rows = log_rows(slots, filled)

  // Titles come from another server, so a spreadsheet mustn't run them as formulas.
  var writer = csv.Writer.for_people(',')
  for at, row in rows {
    // What's been written so far reads back as the rows so far.
    invariant csv.is_written_table(writer.pending_text(), rows[..at], ',', for_people: true)

    spec before = writer
    writer.write_row(row)
    proof csv.written_table_grows(writer.pending_text(), before.pending_text(), rows, at, writer)
  }

  "{byte_order_mark}{writer.take_text()}"
}

fn log_rows(slots: [Slot], filled: Filled) -> List<List<Text>> {
  require slots.size == filled.log.slots.size
  claim are_rows_of(result, slots, filled)

  reasons = Map<Int, Text>.of(filled.gaps, gap => (gap.at, reason_for(gap, slots[gap.at].source)))
  var rows: List<List<Text>> = [slot_columns + song_columns + ["why_empty"]]
  for at, slot in slots {
    invariant are_rows_of(rows, slots[..at], filled)

    slot_cells: List<Text> = ["{slot.date}", slot.day().name, slot.time(), slot.source.label()]
    song_cells: List<Text> = if filled.log.slots[at] is some(song) {
      [song.id, song.title, song.artist, song.sound_code, song.sound.tempo, song.sound.voice, ""]
    } else {
      List<Text>.filled(song_columns.size, "") + [reasons[at]]
    }

    rows.push(slot_cells + song_cells)
  }

  rows
}

// Returns a line for each empty slot, and then a count.
pub fn summary(slots: [Slot], gaps: [Gap]) -> Text {
  claim result
    == gaps.flat_map(gap => gap_line(slots[gap.at], gap).bytes)
      + count_line(slots.size - gaps.size, slots.size)

  var text = ""
  for gap in gaps { text.add(gap_line(slots[gap.at], gap)) }
  text + count_line(slots.size - gaps.size, slots.size)
}

fn gap_line(slot: Slot, gap: Gap) -> Text {
  category = printf.replace_control_chars(slot.source.label())
  "{slot.day()} {slot.date} {slot.time()} {category}: {reason_for(gap, slot.source)}\n"
}

fn count_line(filled_count: Int, slot_count: Int) -> Text {
  "Filled {filled_count.with_commas()} of {slot_count.with_noun("slot", "slots")}.\n"
}

fn reason_for(gap: Gap, source: Source) -> Text {
  if gap.usable_songs == 0 {
    return match source {
      :category(_) => "the category has no usable song"
      :song(_) => "the song can't be used"
    }
  }

  total = gap.usable_songs.with_noun("song", "songs")
  rules = gap.ruled_out.map(((rule, count)) => "{rule.title} ({count.with_commas()} of {total})")
  "blocked by {rules.join(" and ")}"
}

// ## Warnings

pub fn undefined_code(code: Str, row: Int) -> Text {
  "in last week's log, row {row}: the station hasn't defined the sound code \"{code}\", so it counts as blank"
}

pub fn skipped_song(id: Str, reason: SkipReason) -> Text {
  "skipped song \"{id}\": {why_skipped(reason)}"
}

fn why_skipped(reason: SkipReason) -> Text {
  match reason {
    :unusable_id => "its id can't go in a request to the library server"
    :not_found => "the library server has no such song"
    :refused => "the library server refused it with a 403"
    :not_utf8 => "its record isn't UTF-8"
    :bad_record(:title) => "its title isn't text"
    :bad_record(:artist) => "its artist isn't text"
    :bad_record(:sound_code) => "its sound code isn't text"
    :bad_record(:all_null) => "its title, artist and sound code are all null"
    :no_artist => "it has no artist"
    :no_sound_code => "it has no sound code"
    :undefined_sound_code(code) => "the station hasn't defined its sound code, \"{code}\""
  }
}

// ## The messages for exit code 3

pub fn library_failure(failure: LibraryFailure) -> Text {
  match failure {
    :cannot_list(category, problem) => "can't list category \"{category}\": {problem}"
    :cannot_fetch(id, problem) => "can't fetch song \"{id}\": {problem}"
    :no_metadata(id) => "can't fetch song \"{id}\": the reply has no metadata"
  }
}

pub fn server_outage(found: Outage, slots: [Slot]) -> Text {
  match found {
    :sends_no_song(none) => not_sending(slots)
    :sends_no_song(some((id, reason))) =>
      "{not_sending(slots)} (for song \"{id}\", {why_skipped(reason)})"
    :sent_later(id) =>
      "the library server didn't send song \"{id}\" at first, so it may have been down"
  }
}

// If every slot names its song, the server hasn't listed any.
fn not_sending(slots: [Slot]) -> Text {
  if slots.any(slot => slot.source is :category(_)) {
    "the library server lists songs, but isn't sending them"
  } else {
    "the library server isn't sending the songs that the clocks name"
  }
}

// If no song was skipped either, there were none to try.
pub fn no_usable_song(skipped: Map<Text, SkipReason>) -> Text {
  why: Text = match skipped.entry_list().first() {
    some(first) => skipped_song(first.key, first.value)
    none => "the library server's lists are empty"
  }

  "no slot has a usable song ({why})"
}

// ## The saved log, as the claims state it

// The text is CSV that reads back as the log's rows, whatever is in their cells.
pub spec fn spells_log(text: [u8], slots: [Slot], filled: Filled) -> Bool {
  opaque  // Otherwise the proof of main's `run` spends most of its time in here.
  text.starts_with(byte_order_mark) and any rows: List<List<Text>> {
    are_rows_of(rows, slots, filled)
      and csv.is_written_table(text[byte_order_mark.size..], rows, ',', for_people: true)
  }
}

// After the heading, there's one row for each slot, in the same order, with what the log has there.
spec fn are_rows_of(rows: [List<Text>], slots: [Slot], filled: Filled) -> Bool {
  rows.size == slots.size + 1
    and slots.size <= filled.log.slots.size
    and (every row in rows { row.size == 11 })
    and every at, slot in slots { is_row_of(rows[at + 1], slot, at, filled) }
}

spec fn is_row_of(row: [Text], slot: Slot, at: Int, filled: Filled) -> Bool {
  row is [date, day, time, category, id, title, artist, code, tempo, voice, why_empty]
    and date == "{slot.date}"
    and day == slot.day().name
    and time == slot.time()
    and category == slot.source.label()
    and match filled.log.slots.get(at) {
      some(some(song)) => id == song.id
        and title == song.title
        and artist == song.artist
        and code == song.sound_code
        and tempo == song.sound.tempo
        and voice == song.sound.voice
        and why_empty == ""
      else => (every cell in row[4..10] { cell == "" })
        and any gap in filled.gaps { gap.at == at and why_empty == reason_for(gap, slot.source) }
    }
}
