import ./clocks { Slot }
import ./filled { Filled }
import ./report
import ./samples { hand_filled, rules_of, sample_codes }
import ./songs { Song }

const heading = "date,time,category,song_id,artist,sound_code"

fn date_of(text: Str) -> time.Date { time.Date.parse(text) else panic("that's a date") }

fn read(text: [u8], week: Str = "2027-01-11") -> Reading {
  parse(text, date_of(week), sample_codes)
}

fn cells_of(text: Str) -> List<Text> {
  read(text).last_week.rows.map(row => "{row.category}|{row.song_id}|{row.artist}|{row.sound_code}")
}

fn problem_with(text: [u8], week: Str = "2027-01-11") -> Text {
  _ = read(text, week) catch e { return e.message }
  "none"
}

test "the mark, the quotes, the line endings and empty rows don't matter" {
  (mark, quote) = (each("", "\u{feff}"), each("", "\""))
  (first, later) = (each("\r\n", "\n", "\r"), each("\r\n", "\n", "\r"))
  lines = [heading, "2027-01-04,00:00,gold,a,A,fm", "", ",,", "2027-01-10,23:59,hits,,B,"].map(
    line => line.split(',').map(cell => "{quote}{cell}{quote}").join(",")
  )
  expect cells_of("{mark}{lines[0]}{first}{lines[1..].join(later)}{each("", later)}")
    == ["gold|a|A|fm", "hits||B|"]
}

test "a heading alone is a week with no slots" { expect cells_of(heading) == [] }

test "columns are found by their headings, and a row may be shorter or longer" {
  text = """
    ,,
    time,date,notes,sound_code,notes,song_id,category,artist
    9:05,1/4/2027,"asked for,
    twice",sm,,a,gold,"Earth, ""Wind"" & Fire",more
    9:05,1/4/2027,,fm
    """
  expect cells_of(text) == [`gold|a|Earth, "Wind" & Fire|sm`, "|||fm"]
}

test "each of the six columns has to be there once" {
  names = heading.split(',').list()
  name = names[each(0..6)]
  expect problem_with(names.filter(other => other != name).join(","))
    == "there's no column \"{name}\""
  expect problem_with("{heading},{name}") == "there's more than one column \"{name}\""
}

test "a file that isn't UTF-8 CSV is refused" {
  expect problem_with("") == `there's no column "date"`
  expect problem_with(concat([heading, [0xe9]])) == "the text isn't UTF-8"
  artist = each(`"A`, `A"B`, `"A"B`)
  expect problem_with("{heading}\n\n2027-01-04,00:00,gold,a,{artist},fm\n")
    .starts_with("row 3 isn't CSV")
}

test unmarked {
  "'-M-"         => "-M-"
  "-M-"          => "-M-"
  "'=1+1"        => "=1+1"
  "''=1+1"       => "'=1+1"
  "a,'=b"        => "a,=b"
  "'Til Tuesday" => "'Til Tuesday"
  "'68"          => "'68"
  "'007"         => "'007"
  "'007,=b"      => "'007,=b"
  "'true"        => "'true"
  "''007"        => "'007"
}

fn problem_at(date: Str, time_of_day: Str, week: Str = "2027-01-11") -> Text {
  problem_with("{heading}\n{date},{time_of_day},gold,a,A,fm", week)
}

test "a date is read whichever way falls in last week" {
  date = each("2027-01-04", "2027-01-10", "1/10/2027", "10/01/2027", "01/04/2027", "4/1/2027")
  expect problem_at(date, each("06:05", "6:05", "06:05:00", "0:00:00", "23:59:59")) == "none"
  expect problem_at(each("12/31/2026", "31/12/2026", "1/1/2027"), "6:05", "2027-01-04") == "none"
}

test "a date that's outside last week, or can't be read, is given as it's written" {
  outside = each("2027-01-03", "2027-01-11", "1/3/2027", "11/01/2027", "1/10/2026")
  expect problem_at(outside, "06:05")
    == "row 2: the date \"{outside}\" isn't among the seven days before 2027-01-11"

  bad = each("", "2027-02-30", "2027-1-10", "1/10/27", "13/13/2027", "+1/10/2027", "001/10/2027")
  expect problem_at(bad, "06:05") == "row 2: the date \"{bad}\" can't be read"
}

test "a time that can't be read is given as it's written" {
  bad = each("", "6", ":05", "6:5", "24:00", "06:60", "06:05:60", "06:05:00.5", "6:05 PM", "+6:05")
  expect problem_at("2027-01-10", bad) == "row 2: the time \"{bad}\" can't be read"
}

test "a row can't be earlier than the one above it, however the two are written" {
  start = "{heading}\n2027-01-09,9:05,,,\"A\nB\"\n,,\n\n9/1/2027,10:00\n1/9/2027,10:00:00\n"
  expect problem_with("{start}1/10/2027,0:00") == "none"

  (date, time_of_day) = each(("2027-01-09", "9:59"), ("08/01/2027", "23:00"))
  expect problem_with("{start}{date},{time_of_day}\nbad")
    == "row 7: {date} {time_of_day} is earlier than the row above it"
}

test "each undefined code counts as blank, and is noted with the first row that has it" {
  lines = ["fm", "FM", "", " ", "fm ", "FM"].map(code => "2027-01-10,06:05,gold,,A,{code}\n")
  reading = read("{heading}\n{lines.join("")}")
  expect reading.last_week.rows.map(row => row.sound is not none)
    == [true, false, false, false, false, false]
  expect reading.undefined_codes.map((code, number) => "{code}:{number}") == ["FM:3", "fm :6"]
}

type Piece = Int where 0 <= it < pieces.size

const pieces: List<Text> = [
  "'",
  "=",
  "-",
  "+",
  "@",
  ",",
  ";",
  "\"",
  " ",
  "\t",
  "\r",
  "\n",
  "007",
  "a",
  "\u{e9}",
  "\u{feff}",
]

test "a log that was saved reads back as it was, whatever its cells hold" (
  slots: List<[List<Piece>; 4]>,
) {
  var filled = Filled(rules_of(tempo: 9999, voice: 9999), hand_filled(""))
  var week = List<Slot>(), expected = List<Text>()
  for cells in slots {
    [name, id, title, artist] = cells.map(cell => cell.map(piece => pieces[piece]).join("")) else {
      panic("there are four")
    }

    category = "{name}x"
    song = Song(id, title, artist, "fm", sample_codes) else panic("fm is a code")
    expect filled.try_add(Frozen.of(song))
    week.push(Slot { date: date_of("2027-01-10"), hour: 6, minute: 5, source: :category(category) })
    expected.push("{category}|{id}|{artist}|fm")
  }

  expect cells_of(report.log_csv(week, filled)) == expected
}
