import sim

fn mistake_in(source: [u8]) -> Text {
  _ = read(source) catch e { return "line {e.line}: {e.reason}" }
  "nothing"
}

fn one_day(outdoor_c: OutdoorTemperature, humidity_percent: Percent) -> TallyRow {
  TallyRow { outdoor_c, days: 1, humidity_percent }
}

test "a record is read however a spreadsheet saved it" {
  source = each(
    "date,outdoor_c,humidity_percent\n2028-02-28,-3.5,70\n2028-02-29,4,\n",
    "\u{feff}\"date\",outdoor_c,humidity_percent\r\n\"2028-02-28\",\"-3.5\",70\r\n2028-02-29,4,\"\"",
    "humidity_percent,flag,outdoor_c,flag,,date\n70,\"a,\"\"b\nc\",-3.5,,,2028-02-28\n,x,4,y,z,2028-02-29",
    "\n,,\ndate,outdoor_c,humidity_percent\n2028-02-28,-3.5,70\n\n2028-02-29,4\n,,\n,,\n",
    "date, outdoor_c, humidity_percent\n 2028-02-28, -3.5, 70\n2028-02-29, 4, \n",
  )

  record = read(source)
  expect "{record.first_date}" == "2028-02-28"
  expect record.tally == [one_day(-3.5, 70.0), one_day(4.0, 80.0)]
}

test "a no-break space beside the humidity's name doesn't drop its column" {
  expect read("date,outdoor_c,humidity_percent\u{a0}\n2027-01-01,2,100\n").tally
    == [one_day(2.0, 100.0)]
}

test "a no-break space beside a temperature doesn't get the record refused" {
  expect read("date,outdoor_c\n2027-01-01,2\u{a0}\n").tally == [one_day(2.0, 80.0)]
}

test "a space beside a quoted cell doesn't get the record refused" {
  row = each(`2027-01-01, -3.5, "snow, wind"`, `2027-01-01, "-3.5"`, `2027-01-01,"-3.5" `)
  expect read("date, outdoor_c, note\n{row}\n").tally == [one_day(-3.5, 80.0)]
}

// Unicode's White_Space characters, apart from CR and LF. They're written out so that a slip in the
// code's idea of a space can't change them too.
const spaces = "\t\u{b}\u{c} \u{85}\u{a0}\u{1680}\u{2000}\u{2001}\u{2002}\u{2003}\u{2004}\u{2005}"
  + "\u{2006}\u{2007}\u{2008}\u{2009}\u{200a}\u{2028}\u{2029}\u{202f}\u{205f}\u{3000}"

fn some_spaces() -> Text {
  List.filled_by(Sim.below(3), _ => "{sim.one_of(spaces.char_list())}").join("")
}

type WrittenRows = List<(OutdoorTemperature, Percent?)> where 1 <= it.size <= 6

const leap_eve = Date { year: 2028, month: 2, day: 28 }

// Writes the days as a record, with its columns in any order and `write` applied to each cell.
fn record_of(days: WrittenRows, write: fn(Str) -> Text) -> Text {
  var rows: List<List<Text>> = [["date", "outdoor_c", "humidity_percent", "note"]]
  for index, (outdoor_c, humidity) in days {
    date = leap_eve.plus_days(index) else panic("a season is short")
    note = sim.one_of(["", "light snow", "snow , wind", `"`, `6" , "dry" `, "a\n \"b\"\r\n,"])
    rows.push(["{date}", "{outdoor_c}", humidity.map(percent => "{percent}") else "", note])
  }

  first_column = Sim.below(4)
  lines = rows.map(row => (row[first_column..] + row[..first_column]).map(cell => write(cell)))
  sim.one_of(["", "\u{feff}"]) + lines.map(line => line.join(",")).join(sim.one_of(["\n", "\r\n"]))
}

fn expect_read_as(source: Str, days: WrittenRows) {
  record = read(source)
  expect record.first_date == leap_eve
  expect record.tally == days.map(((outdoor_c, humidity)) => one_day(outdoor_c, humidity else 80.0))
  expect record.assumed_humidity_days == days.count(((_, humidity)) => humidity is none)
}

fn spaced(cell: Str) -> Text { some_spaces() + cell + some_spaces() }

// Puts spaces around the cell, and perhaps quotes and more spaces around that.
fn typed_any_way(cell: Str) -> Text {
  needs_quotes = cell.has(',') or cell.has('"') or cell.has('\n')
  if not needs_quotes and Sim.below(2) == 0 { return spaced(cell) }
  spaced("\"{spaced(cell).replace(`"`, `""`)}\"")
}

test "a record is read as written, whatever spaces are around its cells" (days: WrittenRows) {
  expect_read_as(record_of(days, cell => typed_any_way(cell)), days)
}

test "other text outside a cell's quotes is refused at its line, whatever spaces it has" {
  (before, after, reason) = each(
    ("2", "", "an unquoted cell contains a quote"),
    ("", "2", "there's text after a cell's closing quote"),
    ("", `"2"`, "there's text after a cell's closing quote"),
  )

  line_end = each("\n", "\r\n")
  for space in spaces.chars {
    head = "date,outdoor_c,note\n2027-01-01,-3.5,{space}\"snow,\nwind\"{space}\n"
    source = head + "2027-01-02,{before}{space}\"-1\"{space}{after},calm\n"
    expect mistake_in(source.replace("\n", line_end)) == "line 4: {reason}"
  }
}

test "every kind of space is skipped around a cell, and none inside one" {
  for space in spaces.chars {
    head = "{space}date{space},{space}outdoor_c{space},{space}humidity_percent{space}\n{space}\n"
    expect_read_as(
      head + "{space}2028-02-28{space},{space}2{space},{space}100{space}\n2028-02-29,4,{space}",
      [(2.0, 100.0), (4.0, none)],
    )

    expect mistake_in(head + "2028-02-28,1{space}2")
      == "line 3: outdoor_c must be a number from -60 to 30"
  }
}

test "a space doesn't hide that a column is named twice" {
  name = each("date", "outdoor_c", "humidity_percent")
  for space in spaces.chars {
    expect mistake_in("date,outdoor_c,humidity_percent,{name}{space}\n")
      == "line 1: the header names {name} twice"
  }
}

test "a column that's ignored needn't be UTF-8, and the humidity's may be left out" {
  degree_sign: [u8; 1] = [0xb0]
  source = concat(["date,outdoor_c,", degree_sign, "F\n2027-01-01,0,32", degree_sign])
  expect read(source).tally == [one_day(0.0, 80.0)]
}

test "a mistake in the header is reported by its line" {
  (source, mistake) = each(
    ("", "line 1: the header is missing"),
    ("date,outdoor_c\r\n", "line 1: no day follows the header"),
    ("day,outdoor_c\n2027-01-01,0", "line 1: the header must name date"),
    ("\ndate,outdoor_f\n2027-01-01,0", "line 2: the header must name outdoor_c"),
    ("date,outdoor_c,date\n2027-01-01,0,", "line 1: the header names date twice"),
  )

  expect mistake_in(source) == mistake
}

test "a mistake in a row is reported by its line in the file" {
  not_next = "date must be the day after 2027-02-28"
  not_date = "date must be a real date, written as YYYY-MM-DD"
  not_temperature = "outdoor_c must be a number from -60 to 30"
  not_humidity = "humidity_percent must be a number from 0 to 100"
  (row, reason) = each(
    ("2027-02-27,0,0", not_next),
    ("2027-02-28,0,0", not_next),
    ("2027-03-02,0,0", not_next),
    ("2027-02-29,0,0", not_date),
    ("2027-3-1,0,0", not_date),
    (",0,0", not_date),
    ("2027-03-01", not_temperature),
    ("2027-03-01,,0", not_temperature),
    ("2027-03-01,NaN,0", not_temperature),
    ("2027-03-01,\"1,5\",0", not_temperature),
    ("2027-03-01,-60.001,0", not_temperature),
    ("2027-03-01,30.001,0", not_temperature),
    ("2027-03-01,0,-0.001", not_humidity),
    ("2027-03-01,0,100.001", not_humidity),
    ("2027-03-01,0,80%", not_humidity),
    ("2027-03-01,1,5,,", "the row has more cells than the header"),
    ("2027-03-01,0,0,\"open\n\n", "a quote isn't closed"),
    ("2027-03-01,0,0, \"open\n\n", "a quote isn't closed"),
    ("2027-03-01,0,0,\r2027-03-02", "a CR isn't followed by an LF"),
  )

  head = "date,outdoor_c,humidity_percent,note\n2027-02-28,0,0,\"two\nlines\"\n\n"
  expect mistake_in((head + row).replace("\n", each("\n", "\r\n"))) == "line 5: {reason}"
}

test "the ends of each range are allowed" {
  expect read("date,outdoor_c,humidity_percent\n9999-12-30,-60,0\n9999-12-31,30,100").tally
    == [one_day(-60.0, 0.0), one_day(30.0, 100.0)]
}

fn record_through(last_date: Str) -> Text {
  first = Date.parse("2027-01-01") else panic("that's a date")
  dates = first.through(Date.parse(last_date) else panic("that's a date"))
  "date,outdoor_c\n" + dates.map(date => "{date},0\n").join("")
}

test "a record has 1 to 366 days" {
  expect read(record_through("2027-01-01")).tally.size == 1
  expect read(record_through("2028-01-01") + ",\n").tally.size == 366
  expect mistake_in(record_through("2028-01-02"))
    == "line 368: a record can't have more than 366 days"
}

test "a damaged record is read, or refused at one of its lines" (damage: List<u8>, place: u8) {
  whole = record_through("2027-01-03").into_bytes()
  at = Int(place) % whole.size
  source = concat([whole[..at], damage, whole[at..]])
  _ = read(source) catch e {
    expect 1 <= e.line <= source.count(byte => byte == '\n') + 1
    return
  }
}
