// How the page prints its numbers.

pub fn celsius(value: Int) -> Text { "{value} °C".replace("-", "−") }

pub fn degrees(value: F64) -> Text {
  digits = value.to_fixed(1)
  if digits == "-0.0" { "0.0°" } else { "{digits}°".replace("-", "−") }
}

// No part's share is ever nothing or everything, so neither is printed.
pub fn percent(share: F64) -> Text {
  if share < 0.01 {
    "<1%"
  } else if share > 0.99 {
    ">99%"
  } else {
    "{(share * 100.0).to_fixed(0)}%"
  }
}

// A positive number, rounded to this many figures unless its whole part has more.
pub fn significant(value: F64, figures: Int) -> Text {
  value.to_fixed((F64(figures - 1) - value.log10().floor()).to_int_clamped(0, 20))
}

// How many times as much one part resists as another. A card's numbers are good to two figures at
// most, so no more are given.
pub fn resistance_ratio(ratio: F64) -> Text {
  if ratio < 100.0 { return significant(ratio, 2) }
  unit = 10.0.pow(ratio.log10().floor() - 1.0)
  rounded = (round_half_up(ratio / unit) * unit).round().to_int()
  (rounded else panic("no card's numbers give a ratio so large")).with_commas()
}

// How many times one area another is, to one decimal place.
pub fn times_the_area(ratio: F64) -> Text {
  "{(round_half_up(ratio * 10.0) / 10.0).to_fixed(1)} times"
}

// Sums of decimals can come out as 0.30000000000000004.
pub fn tidy(length: F64) -> Text { length.round_to(9).without_exponent() }

// A half can come out as 12.499999999999998, and should still round as it does by hand.
fn round_half_up(value: F64) -> F64 { value.round_to(9).round() }

expect celsius(-5) == "−5 °C"
expect degrees(-8.46) == "−8.5°" and degrees(-0.01) == "0.0°"
expect percent(0.004) == "<1%" and percent(0.626) == "63%" and percent(0.996) == ">99%"
expect significant(0.00033707, 3) == "0.000337" and significant(2.5, 3) == "2.50"
expect significant(1.54, 2) == "1.5" and significant(312.4, 2) == "312"
expect resistance_ratio(9.94) == "9.9" and resistance_ratio(99.4) == "99"
expect resistance_ratio(100.0) == "100" and resistance_ratio(144.6) == "140"
expect resistance_ratio(994.0) == "990" and resistance_ratio(996.0) == "1,000"
expect resistance_ratio(124.99999999999997) == "130" and resistance_ratio(1.25e6) == "1,300,000"
expect times_the_area(6.0) == "6.0 times" and times_the_area(1.149) == "1.1 times"
expect times_the_area(23.0 / 20.0) == "1.2 times"
