// The honey's name looks the same on a Picture and on a label.
import ../rules/design { Backdrop }

// The small print is in this typeface too, in italics.
pub const serif =
  `"Iowan Old Style", "Palatino Linotype", Palatino, Georgia, "Liberation Serif", serif`

pub table name_color(backdrop: Backdrop) -> Str {
  :dark            => "#ffd77a"
  :paper or :clear => "#4a2206"
}
