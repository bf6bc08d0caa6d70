test "a fuel price is read with a point or a comma, and is refused with a third decimal" {
  cents = each(0..=1010)
  text = "{cents / 100}{each(".", ",")}{(cents % 100).zero_pad(2)}"
  expect read_fuel_price(text)?.units == if cents <= 1000 { some(cents) } else { none }
  expect every digit in 0..10 { read_fuel_price("{text}{digit}") is none }
}

test read_fuel_price {
  "10"       => some(10)
  " 1,7 "    => some(1.70)
  "1689"     => none
  "1,689.00" => none
  "1.6,9"    => none
  "1e1"      => none
  "-1"       => none
  "."        => none
  ""         => none
}
