// The size of what's painted, and where the middle of the comb is from its top left, in hundredths
// of a millimeter. The comb is `scale` times its natural size.
pub data Framing { width: F64, height: F64, x: F64, y: F64, scale: F64 }

// It's in the comb's own units.
pub fn Framing.diagonal(self) -> F64 { @width.hypot(@height) / @scale }
