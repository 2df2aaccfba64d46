import ./treatments { Treatment }

expect parse("REGISTER uk12") == :register("UK12")
expect parse("REGISTER 12?") fails :bad_tag
expect parse(each("", "REGISTER", "REGISTER 1 2", "register 12", "TREAT 12 a 4d")) fails :garbled

expect parse("REMOVE uk-5") == :remove("UK-5")
expect parse("REMOVE 1_3") fails :bad_tag
expect parse(each("REMOVE", "REMOVE 13 sold", "REMOVE 1_3 sold", "remove 13")) fails :garbled

fn end_of(last_dose: Str, period: Str) -> Text {
  :treat(_, treatment) = parse("TREAT 12 drug {last_dose} {period}") else panic("not a treatment")
  time.format(treatment.ends())
}

test "a period is a whole number of hours or days after the last dose" {
  expect end_of("2027-03-01T08:00:00Z", "0h") == "2027-03-01T08:00:00.000Z"
  expect end_of("2027-03-01T08:00:00Z", each("96h", "4d")) == "2027-03-05T08:00:00.000Z"
  expect end_of("2028-02-28T08:00:00-05:00", "2d") == "2028-03-01T13:00:00.000Z"
  expect end_of("9999-12-30T23:59:59Z", "1d") == "9999-12-31T23:59:59.000Z"
}

// The claims take std's word for what a time means, so this works one out by hand.
type Day = Int where 1 <= it <= 31
type Hour = Int where 0 <= it <= 23
type Minute = Int where 0 <= it <= 59
type Offset = Int where -720 <= it <= 840  // Minutes east of UTC.

test "a dose is recorded at the time that was typed, in any zone" (
  day: Day,
  hour: Hour,
  minute: Minute,
  offset: Offset,
  days: u16,
) {
  sign = if offset < 0 { "-" } else { "+" }
  zone = "{sign}{(offset.abs() / 60).zero_pad(2)}:{(offset.abs() % 60).zero_pad(2)}"
  typed = "2027-03-{day.zero_pad(2)}T{hour.zero_pad(2)}:{minute.zero_pad(2)}:07.000250{zone}"

  first_of_march = Moment.from_seconds(1_803_859_200)
  last_dose = first_of_march + 24h * (day - 1) + 1h * hour + 1m * (minute - offset) + 7s + 250us
  expect parse("TREAT uk-7 Drug {typed} {days}d")
    == :treat("UK-7", Treatment { drug: "Drug", last_dose, withdrawal: 24h * Int(days) })
}

test "a period that could be misread is refused" {
  period = each("4", "h", "-4h", "+4h", "1.5d", "4w", "4dh", "1d12h")
  expect end_of("2027-03-01T08:00:00Z", period) fails :bad_period
}

test "a period that ends too late to show is refused, and never wraps around" {
  period = each("3000000d", "200000000h", "2562047789h", "18446744073709551617d")
  expect end_of("2027-03-01T08:00:00Z", period) fails :bad_period
  expect end_of("9999-12-31T00:00:00Z", "1d") fails :bad_period
}

test "a dose needs a real date, a time and a time zone" {
  last_dose = each("now", "2027-03-01", "2027-03-01T08:00:00", "2027-02-29T08:00:00Z")
  expect end_of(last_dose, "4d") fails :bad_time
}

fn parse_course(ending: Str) -> Command { parse("TREAT 12 drug 2027-03-01T08:00:00Z 4d {ending}") }

test "a course may give its first dose, which is otherwise the last" {
  expect parse_course("from 2027-02-27T09:00:00.000001+01:00") is :treat("12", course)
    and time.format(course.first_dose()) == "2027-02-27T08:00:00.000001Z"
    and time.format(course.ends()) == "2027-03-05T08:00:00.000Z"
  expect parse_course("from 2027-03-01T08:00:00Z") == parse_course("")
}

test "a first dose has to be a time, and no later than the last" {
  expect parse_course(
    "from {each("now", "2027-02-27", "2027-03-01T08:00:00.000001Z")}"
  ) fails :bad_time

  first = "2027-02-27T08:00:00Z"
  expect parse_course(
    each("from", first, "FROM {first}", "since {first}", "from {first} x")
  ) fails :garbled
}

expect parse("TREAT 12 é 2027-03-01T08:00:00Z 4d") fails :bad_drug

expect parse("EMPTIED 1970-01-01T02:00:00+01:00") == :emptied(Moment.epoch() + 1h)
expect parse(each("EMPTIED now", "EMPTIED 2027-03-01T08:00:00")) fails :bad_time
expect parse(each("EMPTIED", "EMPTIED 2027-03-01 08:00:00Z")) fails :garbled

expect parse("LOAD") == :load(none)
expect parse(each("LOAD 12", "LOAD 012")) == :load(12)
expect parse("LOAD {each("x", "-1", "+1", "1.0", "é", "9223372036854775808")}") fails :unknown_load
expect parse(each("LOAD 1 2", "load")) fails :garbled

test "only a line that begins with TREAT and a whole tag names a treated cow" {
  expect treated_tag(each("TREAT uk12", " TREAT\tUK12 \r", "TREAT uk12 é 13")) == "UK12"
  expect treated_tag(each("treat uk12", "TREAT UK12?", "TREAT\rUK12", "\u{feff}Treat:uk12"))
    == "UK12"
  expect treated_tag(each("TREAT 1é2", "TREAT 1\r2", "TREAT 1_2", "TREAT 1! 12")) == "1"
  expect treated_tag(each("", "TREAT", "TREAT ?", "TREAT12 1", "TREAT-12 1", "treated 12")) is none
  expect treated_tag(each("REGISTER 12", "x TREAT 12", "TREAT {"1".repeat(33)}")) is none
}

test "any bytes are either a command or refused" (line: List<u8>, last_dose: Text, period: Text) {
  _ = parse(line) catch _ {}
  _ = parse("TREAT 12 drug {last_dose} {period}") catch _ {}
}
