// What a design is made into, and the shape that a label is cut to.
import json { Json }
import ./point { units_per_mm }

pub table Format | label: Str {
  picture        | "Picture"
  jar            | "Jar"
  lid            | "Lid"
}

pub Format is Json

// A label's width, height or diameter, in millimeters.
pub const least_measure = 40
pub const most_measure = 150
pub type Measure = Int where least_measure <= it <= most_measure

// How far the backdrop goes past the cut.
pub const bleed = 2 * units_per_mm

pub type Cut = rectangle(width: Measure, height: Measure) | circle(diameter: Measure)

// Like all lengths on a label, these are in hundredths of a millimeter.
pub fn Cut.width(self) -> Int {
  claim if self is :rectangle(width, _) | :circle(width) { result == 100 * width }

  match self {
    :rectangle(width, _) | :circle(width) => width * units_per_mm
  }
}

pub fn Cut.height(self) -> Int {
  claim if self is :rectangle(_, height) | :circle(height) { result == 100 * height }

  match self {
    :rectangle(_, height) | :circle(height) => height * units_per_mm
  }
}

pub fn Cut.width_with_bleed(self) -> Int { @width() + 2 * bleed }
pub fn Cut.height_with_bleed(self) -> Int { @height() + 2 * bleed }

expect Cut.rectangle(90, 60).width_with_bleed() == 9400
expect Cut.rectangle(90, 60).height_with_bleed() == 6400
expect Cut.circle(40).width() == 4000 and Cut.circle(40).height() == 4000
