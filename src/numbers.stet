// The ranges that counts, sizes and measures have to be in.

pub type Positive = Int where it >= 1
pub type NonNegative = F64 where it.is_finite() and it >= 0.0, "has to be finite and not negative"
