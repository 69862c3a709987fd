// Reads what's typed in a field.
import ./input { Input }
import ./number { Number, write_number }

pub fn read_typed(input: Input, text: Str) -> Number? {
  spec tenths = if input is :span(_) { whole_tenths(text) } else { typed_tenths(text) }
  claim (result is not none) == (tenths is some(it) and input.low() * 10 <= it <= input.high() * 10)
  claim if result is some(value) { tenths == some(value.units) and input.allows(value) }
  claim never panics

  if not input.has_tenths() { return input.number(try text.to_int()) }
  (whole, rest) = text.cut(if text.has(',') { ',' } else { '.' })
  decimals = rest else ""
  if whole.size > 3 or decimals.size > 1 { return none }
  tenth = if decimals.is_empty() { 0 } else { try decimals[0].to_digit(10) }
  input.number(try whole.bytes.parse_digits(10), tenth: tenth)
}

spec fn whole_tenths(text: [u8]) -> Int? { (try parsed_int(text)) * 10 }

// One to three digits, and then, if wanted, a point or a comma and one digit at most.
spec fn typed_tenths(text: [u8]) -> Int? {
  mark = text.find_where(c => c is '.' | ',') else text.size
  if not (1 <= mark <= 3) or text.size > mark + 2 { return none }
  if not every i, c in text { i == mark or '0' <= c <= '9' } { return none }
  tenth = if text.size == mark + 2 { Int(text[mark + 1]) - '0' } else { 0 }
  value_of_digits(text[..mark], 10) * 10 + tenth
}

// The harm would be a field that refuses what it shows, or takes it for another number.
pub proof fn what_is_shown_reads_back(input: Input, value: Number) {
  require input.allows(value)
  claim read_typed(input, write_number(value)) == value
}
