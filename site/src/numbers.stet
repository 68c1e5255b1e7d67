// How the page prints its numbers.

pub fn celsius(degrees: Int) -> Text { "{degrees} °C".replace("-", "−") }

expect celsius(-5) == "−5 °C"
