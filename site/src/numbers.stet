// How the page prints its numbers.

pub fn celsius(value: Int) -> Text { "{value} °C".replace("-", "−") }

pub fn degrees(value: F64) -> Text {
  digits = value.to_fixed(1)
  if digits == "-0.0" { "0.0°" } else { "{digits}°".replace("-", "−") }
}

// No part's share is ever nothing or everything, so neither is printed.
pub fn percent(share: F64) -> Text {
  if share < 0.01 {
    "<1%"
  } else if share > 0.99 {
    ">99%"
  } else {
    "{(share * 100.0).to_fixed(0)}%"
  }
}

// A positive number, rounded to this many figures unless its whole part has more.
pub fn significant(value: F64, figures: Int) -> Text {
  value.to_fixed((F64(figures - 1) - value.log10().floor()).to_int_clamped(0, 20))
}

expect celsius(-5) == "−5 °C"
expect degrees(-8.46) == "−8.5°" and degrees(-0.01) == "0.0°"
expect percent(0.004) == "<1%" and percent(0.626) == "63%" and percent(0.996) == ">99%"
expect significant(0.00033707, 3) == "0.000337" and significant(2.5, 3) == "2.50"
expect significant(1.54, 2) == "1.5" and significant(312.4, 2) == "312"
