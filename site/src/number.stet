// The numbers that an analyst enters, which are exact to a tenth.

pub type Number = Decimal(1)

pub fn is_whole(number: Number) -> Bool { number.units % 10 == 0 }

// Such as "35.4" or "35".
pub fn write_number(number: Number) -> Text {
  require number >= 0

  (whole, tenth) = (number.units / 10, number.units % 10)
  if tenth == 0 { "{whole}" } else { "{whole}.{tenth}" }
}

test write_number {
  0    => "0"
  0.1  => "0.1"
  35   => "35"
  35.4 => "35.4"
  100  => "100"
}
