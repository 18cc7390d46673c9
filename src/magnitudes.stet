// Magnitudes are exact decimals, so the same reports always give the same results.

pub type Thousandths = Decimal(3)

// Larger is fainter. The range takes in the Sun, at -26.7, and the faintest objects ever seen.
pub type Magnitude = Thousandths where -30 <= it <= 40
