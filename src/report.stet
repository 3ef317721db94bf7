// What the staff read: the log as CSV, and the lines about empty slots and skipped songs.
import csv
import printf
import ./clocks { Slot }
import ./filled { Filled, Gap }
import ./library { SkipReason }

const slot_columns: List<Text> = ["date", "day", "time", "category"]
const song_columns: List<Text> = ["song_id", "title", "artist", "sound_code", "tempo", "voice"]

// Returns a row for each slot, whether it's filled or empty.
pub fn log_csv(slots: [Slot], filled: Filled) -> Text {
  require slots.size == filled.log.slots.size

  reasons = Map<Int, Text>.of(filled.gaps, gap => (gap.at, reason_for(gap)))

  // Titles come from another server, so a spreadsheet mustn't run them as formulas.
  var writer = csv.Writer.for_people(',')
  writer.write_row(slot_columns + song_columns + ["why_empty"])
  for at, slot in slots {
    slot_cells: List<Text> = ["{slot.date}", slot.day().name, slot.time(), slot.category]
    song_cells: List<Text> = if filled.log.slots[at] is some(song) {
      [song.id, song.title, song.artist, song.sound_code, song.sound.tempo, song.sound.voice, ""]
    } else {
      List<Text>.filled(song_columns.size, "") + [reasons[at]]
    }

    writer.write_row(slot_cells + song_cells)
  }

  "\u{feff}{writer.take_text()}"  // Excel needs this mark to show accented letters.
}

// Returns a line for each empty slot, and then a count.
pub fn summary(slots: [Slot], gaps: [Gap]) -> Text {
  var text = ""
  for gap in gaps {
    slot = slots[gap.at]
    category = printf.replace_control_chars(slot.category)
    text.add("{slot.day()} {slot.date} {slot.time()} {category}: {reason_for(gap)}\n")
  }

  filled_count = slots.size - gaps.size
  text + "Filled {filled_count.with_commas()} of {slots.size.with_noun("slot", "slots")}.\n"
}

fn reason_for(gap: Gap) -> Text {
  if gap.usable_songs == 0 { return "the category has no usable song" }

  total = gap.usable_songs.with_noun("song", "songs")
  rules = gap.ruled_out.map(((rule, count)) => "{rule.title} ({count.with_commas()} of {total})")
  "blocked by {rules.join(" and ")}"
}

pub fn skipped_song(id: Str, reason: SkipReason) -> Text {
  why: Text = match reason {
    :not_found => "the library server has no such song"
    :no_artist => "it has no artist"
    :no_sound_code => "it has no sound code"
    :undefined_sound_code(code) => "the station hasn't defined its sound code, \"{code}\""
  }

  "skipped song \"{id}\": {why}"
}
