// A plan is everything that decides where the walls go.
import json { Json }
import ./point { Length, Point, units_per_mm }

// The comb is cut from a square frame, which reaches this far from its middle.
pub const frame_reach = 65 * units_per_mm
pub const most_starts = 8

// A hexagon looks the same after a turn of 60 degrees, so these are all the tilts that there are.
pub const most_tilt = 30
pub type Tilt = Int where -most_tilt <= it <= most_tilt

// A cell's width is from one wall to the opposite one.
pub type WorkerWidth = Int where 400 <= it <= 650
pub type DroneWidth = Int where 650 <= it <= 1000

// How far a cell may be squeezed to fit, as a percentage of its full width.
pub type Squeeze = Int where 60 <= it <= 85

pub type InFrame = Int where -frame_reach <= it <= frame_reach

pub data Spot { x: InFrame, y: InFrame }
pub Spot is Json

// The place in the frame that's nearest to these coordinates.
pub fn Spot.new(x: Int, y: Int) -> Spot {
  Spot { x: x.clamp(-frame_reach, frame_reach), y: y.clamp(-frame_reach, frame_reach) }
}

pub fn Spot.point(self) -> Point { Point(@x, @y) }

pub table CellSize | label: Str {
  worker           | "Worker"
  drone            | "Drone"
}

pub CellSize is Json

pub data Start { at: Spot, tilt: Tilt = 0, size: CellSize = :worker }
pub Start is Json

pub type Starts = List<Start> where 1 <= it.size <= most_starts

pub data Plan {
  starts: Starts,
  worker_width: WorkerWidth = 540,
  drone_width: DroneWidth = 690,
  squeeze: Squeeze = 70,
}

pub Plan is Json

pub fn Plan.width(self, size: CellSize) -> Length {
  match size {
    :worker => @worker_width
    :drone => @drone_width
  }
}

// The minimum size. No cell is begun in a space that's narrower than this.
pub fn Plan.least_width(self) -> Length { @worker_width * @squeeze / 100 }

expect Plan { starts: [Start { at: Spot(0, 0) }], worker_width: 500, squeeze: 80 }.least_width()
  == 400

expect Spot(9000, -12) == Spot { x: 6500, y: -12 }
