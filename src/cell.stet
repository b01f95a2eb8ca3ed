// A unit cell, as three lengths and three angles.

// These are decimals so that a difference of exactly the tolerance is always within it. They have
// enough places to tell apart any two metrics (see metric.stet), even at the greatest length.
pub type Angstroms = Decimal(12)
pub type Degrees = Decimal(13)

// No crystal repeats in less than an atom's width, and the largest cells, of viruses, are under
// half of the upper limit.
pub type Length = Angstroms where 1 <= it <= 5000
pub type Angle = Degrees where 0 <= it <= 180

// alpha is between b and c, beta between a and c, and gamma between a and b.
pub data Cell { a: Length, b: Length, c: Length, alpha: Angle, beta: Angle, gamma: Angle }

pub fn cosine(angle: Angle) -> F64 { F64(angle).to_radians().cos() }
