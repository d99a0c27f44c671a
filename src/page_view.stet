// One line of the file: a time, white space, and then the question that was viewed.
import time
import unicode

pub data PageView { time: Moment, question: Str }

const byte_order_mark = "\u{feff}"
const separators = ascii_set(" \t")

pub fn parse(line: [u8]) -> PageView? {
  text = (try line.utf8()).trim_prefix(byte_order_mark).trim_start()
  gap = try text.find_in(separators)
  question = unicode.trim(text[gap..])
  if question.is_empty() { return none }
  PageView { time: try parse_time(text[..gap]), question }
}

// A time is in Unix seconds, which may have a fraction, or in RFC 3339.
fn parse_time(text: Str) -> Moment? {
  (whole, fraction) = text.cut('.')
  seconds = whole.parse_digits(10) else return time.parse(text)
  moment = try Moment.checked_from_seconds(try Int.of(seconds))
  digits = fraction else return moment
  if digits.is_empty() or not digits.bytes.all(digit => digit.is_digit()) { return none }

  // Anything finer than a microsecond is dropped, as it is in RFC 3339.
  kept = digits.first_bytes(6)
  moment + 1us * (Int(try kept.parse_digits(10)) * 10.pow(6 - kept.size))
}
