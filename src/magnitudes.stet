// Magnitudes are exact decimals, so the same reports always give the same results.

pub type Thousandths = Decimal(3)

// Larger is fainter. The range takes in the Sun, at -26.7, and the faintest objects ever seen.
pub type Magnitude = Thousandths where -30 <= it <= 40

// How far a star seemed to lie from one comparison star (0) to another (1).
pub type Fraction = Thousandths where 0 <= it <= 1

// Rounds to the nearest thousandth, and a tie to the fainter one.
pub fn interpolate(from: Magnitude, to: Magnitude, fraction: Fraction) -> Magnitude {
  spec weighted = from.units * (1000 - fraction.units) + to.units * fraction.units
  claim -500 < result.units * 1000 - weighted <= 500
  claim from <= result <= to or to <= result <= from

  millionths = from.units * 1000 + (to.units - from.units) * fraction.units
  Thousandths.units((millionths + 500).floor_div(1000))
}
