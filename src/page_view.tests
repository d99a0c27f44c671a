const noon = Moment.from_seconds(1_799_323_200)

test "a time is in Unix seconds or RFC 3339" {
  time = each("1799323200", "1799323200.000", "2027-01-07T12:00:00Z", "2027-01-07T13:00:00+01:00")
  expect parse("{time} /q/42") == PageView { time: noon, question: "/q/42" }
  expect parse("1799323200.999 /q/42")?.time == noon + 999ms
}

type Second = Int where 0 <= it <= 253_402_300_799  // RFC 3339 ends with the year 9999.
type Digit = Int where 0 <= it <= 9

test "a time means the same in Unix seconds as in RFC 3339" (second: Second, digits: List<Digit>) {
  fraction = if digits.is_empty() { "" } else { "." + digits.map(digit => "{digit}").join("") }
  whole = time.format(Moment.from_seconds(second))[..19]
  in_rfc_3339 = parse("{whole}{fraction}Z a")?.time else panic("it's a valid time")
  expect parse("{second}{fraction} a")?.time == in_rfc_3339
}

test "the question is the rest of the line, without the white space around it" {
  expect parse(" 1799323200\t Why is 0.1 + 0.2 ≠ 0.3? ")?.question == "Why is 0.1 + 0.2 ≠ 0.3?"
}

test "white space beyond ASCII isn't part of a question either" {
  space = each("\u{a0}", "\u{2003}", "\u{3000}")
  expect parse("12 {space}a{space}b{space}")?.question == "a{space}b"
  expect parse("12 {space}") is none
}

test "a line needs a real time and a question" {
  line = each(
    "",
    "1799323200",
    "1799323200 \t",
    "/q/42 1799323200",
    "-5 /q/42",
    "12. /q/42",
    "12.x /q/42",
    "2027-02-30T12:00:00Z /q/42",
    "9999999999999 /q/42",
    "18446744073709551615 /q/42",
    "99999999999999999999999 /q/42",
  )
  expect parse(line) is none
}

test "a line that isn't UTF-8 is refused" { expect parse(concat(["12 q", [u8(0xff)]])) is none }

test "any bytes after a time are a question, unless they're blank or aren't UTF-8" (
  rest: List<u8>,
) {
  is_question = rest.utf8() is some(text) and text.char_list().any(char => not char.is_space())
  expect (parse(concat(["12 ", rest])) is not none) == is_question
  _ = parse(rest)  // This mustn't panic.
}

test "a byte-order mark doesn't spoil the first line" {
  expect parse("\u{feff}12 a")?.question == "a"
}
