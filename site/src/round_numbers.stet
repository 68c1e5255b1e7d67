// Cards use only these numbers. They print in full, so nothing is rounded between the card that's
// shown and the card that's marked.
import ./assembly { Measure }

pub const all: List<Measure> = [
  0.1, 0.12, 0.15, 0.2, 0.25, 0.3, 0.4, 0.5, 0.6, 0.8,
  1.0, 1.2, 1.5, 2.0, 2.5, 3.0, 4.0, 5.0, 6.0, 8.0,
  10.0, 12.0, 15.0, 20.0, 25.0, 30.0, 40.0, 50.0, 60.0, 80.0,
  100.0, 120.0, 150.0, 200.0, 250.0, 300.0, 400.0, 500.0, 600.0, 800.0,
  1000.0, 1200.0, 1500.0, 2000.0, 2500.0, 3000.0, 4000.0, 5000.0, 6000.0, 8000.0,
  10000.0, 12000.0,
]

pub fn between(least: F64, most: F64) -> List<Measure> {
  all.filter(number => least <= number <= most)
}
