// A unit cell, as three lengths and three angles.

import sql { Row }

// These are decimals so that a difference of exactly the tolerance is always within it. They have
// enough places to tell apart any two metrics (see metric.stet), even at the greatest length.
pub type Angstroms = Decimal(12)
pub type Degrees = Decimal(13)

// No crystal repeats in less than an atom's width, and the largest cells, of viruses, are under
// half of the upper limit.
pub type Length = Angstroms where 1 <= it <= 5000

// A conventional cell's edge is a sum of reduced ones, with up to three of each.
pub type LongLength = Angstroms where 0 <= it <= 50_000

pub type Angle = Degrees where 0 <= it <= 180

// These keep the digits that a float prints as. Its range has to have been checked.
pub fn angstroms(value: F64) -> Angstroms {
  Angstroms.from_float(value, :half_even) else panic("a length is in range")
}

pub fn degrees(value: F64) -> Degrees {
  Degrees.from_float(value, :half_even) else panic("an angle is in range")
}

// alpha is between b and c, beta between a and c, and gamma between a and b.
pub data Cell { a: Length, b: Length, c: Length, alpha: Angle, beta: Angle, gamma: Angle }
  where encloses_volume(alpha, beta, gamma)

pub Cell is Row

pub fn Cell.lengths(self) -> [LongLength; 3] { [@a, @b, @c] }
pub fn Cell.angles(self) -> [Angle; 3] { [@alpha, @beta, @gamma] }

// This is decided on the angles as they're written, since rounding can lend a flat cell a sliver
// of volume.
pub fn encloses_volume(alpha: Angle, beta: Angle, gamma: Angle) -> Bool {
  alpha < beta + gamma
    and beta < alpha + gamma
    and gamma < alpha + beta
    and alpha + beta + gamma < 360
}

expect encloses_volume(90, 90, 90) and encloses_volume(30, 40, 69.999)
expect not encloses_volume(30, 40, 70) and not encloses_volume(120, 120, 120)
expect not encloses_volume(90, 90, 0) and not encloses_volume(180, 90, 90)

pub fn cosine(angle: Angle) -> F64 { F64(angle).to_radians().cos() }
