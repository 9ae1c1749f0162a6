// Each character is a day of May 2020: a digit for a flood with that peak, "+" for a flood that
// has a reading with no level, "." for a dry day, "?" for one that's unknown, and a space for one
// that's missing from the series. "F" is a filled day of a flood, with a peak of 1, and "f" is a
// filled day that's dry.
fn series(picture: Str) -> List<Day> {
  var days = List<Day>()
  for at, mark in picture.bytes {
    if mark == ' ' { continue }
    height = if mark == 'F' { '1'.to_digit(10) } else { mark.to_digit(10) }
    level_m: Level? = if height is some(digit) { units.Metres(digit) } else { none }
    days.push(Day {
      date: Date.of(2020, 5, at + 1) else panic("that's in May"),
      readings: 1,
      method: if mark is 'F' | 'f' { :filled } else { :plain },
      level_m,
      rise_m: none,
      corrected_level_m: none,
      peak_level_m: if mark == '+' { units.Metres(1) } else { level_m },
      flow_m3s: none,
      no_flow: :no_table,
      is_flooded: if mark == '?' { none } else { mark is not '.' | 'f' },
    })
  }

  days
}

// A flood's first and last days, with "~" at an end that isn't certain.
fn outline(picture: Str) -> Text {
  periods(series(picture))
    .map(flood => {
      before = if flood.may_start_earlier { "~" } else { "" }
      after = if flood.may_end_later { "~" } else { "" }
      "{before}{flood.from.day}-{flood.to.day}{after}"
    })
    .join(" ")
}

expect outline("") == "" and outline("..?.") == ""
expect outline(".121.3.") == "2-4 6-6"
expect outline("11.11") == "~1-2 4-5~"
expect outline(".1?1.") == "2-2~ ~4-4"
expect outline(".1 1.") == "2-2~ ~4-4"
expect outline(". 1 .") == "~3-3~"

test "a flood's peak is the first of its highest days" {
  flood = periods(series(".13231.9"))[0]
  expect flood.days == 5 and flood.peak_date.day == 3 and flood.peak_level_m == 3
}

fn doubts(picture: Str) -> List<Bool> {
  periods(series(picture)).map(flood => flood.peak_may_be_higher)
}

expect doubts(".121.") == [false]
expect doubts(".+21.2+2.12+.3.") == [true, true, true, false]
expect doubts("1.1.1") == [true, false, true]
expect doubts(".1?1.1 1.") == [true, true, true, true]

test "a filled day puts a peak in doubt just if it's at the peak or beside it, even if it's dry" {
  expect doubts(".F.F2.2F.") == [true, true, true]
  expect doubts("f2.2f") == [true, true]
  expect doubts(".F121F.") == [false] and doubts("f121f") == [false]
}

test "a filled day counts at or beside any of a flood's own highest days, and no lower one" {
  expect doubts(".22F.") == [true] and doubts(".212f") == [true] and doubts(".212F12.") == [true]
  expect doubts(".11F.") == [true]
  expect doubts(".21F12.") == [false] and doubts(".221f") == [false]
  expect doubts(".2.2F.") == [false, true]
}

expect periods(series("fF2FFf1f")).map(flood => flood.filled_days) == [3, 0]
