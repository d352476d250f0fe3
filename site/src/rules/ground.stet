// The ground holds the center of every cell, and keeps the rule about room. Growing and relaxing
// only propose places, and it's the ground that accepts or refuses them.
import ./point { Length, Point, farthest }

// Centers are filed in a grid of square buckets, so that a search reads only a few of them.
const bucket_size = 625
const buckets_across = 65

pub type Ground {
  pub readonly least_width: Length,
  pub readonly centers: List<Point>,
  buckets: List<List<Size>>,
}
  // Every cell has room for a circle of the least width that overlaps no other cell's circle.
  claim every i, a in @centers {
    every j, b in @centers { i == j or not a.is_closer_than(@least_width, b) }
  }
  claim @buckets.size == buckets_across * buckets_across
  claim every id, center in @centers { @buckets[bucket_of(center)].has(id) }
  claim every bucket in @buckets {
    every id in bucket { id < @centers.size }
  }

// The row or the column of buckets that a coordinate falls in.
fn lane(coordinate: Int) -> Int {
  (coordinate.clamp(-farthest, farthest) + farthest) / bucket_size
}

fn bucket_of(at: Point) -> Int { lane(at.y) * buckets_across + lane(at.x) }

pub fn Ground.new(least_width: Length) -> Ground {
  claim result.least_width == least_width and result.centers.is_empty()

  Ground {
    least_width,
    centers: [],
    buckets: List.filled(buckets_across * buckets_across, List<Size>()),
  }
}

// The cells whose centers are closer to a place than `reach`.
pub fn Ground.near(self, at: Point, reach: Length) -> List<Size> {
  claim every id in result {
    id < @centers.size and at.is_closer_than(reach, @centers[id])
  }

  claim every id, center in @centers {
    if at.is_closer_than(reach, center) { result.has(id) }
  }

  var found = List<Size>()
  for row in lane(at.y - reach)..=lane(at.y + reach) {
    for column in lane(at.x - reach)..=lane(at.x + reach) {
      invariant @has_found(found, at, reach, row, column)

      bucket = @buckets[row * buckets_across + column]
      for place, id in bucket {
        invariant @has_found(found, at, reach, row, column)
        invariant every earlier in 0..place {
          if at.is_closer_than(reach, @centers[bucket[earlier]]) { found.has(bucket[earlier]) }
        }

        if at.is_closer_than(reach, @centers[id]) { found.push(id) }
      }
    }
  }

  found
}

// Whether a search has found every near cell in the buckets that come before this one.
spec fn Ground.has_found(
  self,
  found: [Size],
  at: Point,
  reach: Length,
  row: Int,
  column: Int,
) -> Bool {
  every id, center in @centers {
    is_earlier = lane(center.y) < row or (lane(center.y) == row and lane(center.x) < column)
    if is_earlier and at.is_closer_than(reach, center) { found.has(id) }
  }
}

// Adds a cell if there's room for one of the least width, and returns whether there was.
pub fn Ground.add(edit self, at: Point) -> Bool {
  claim result == every center in old @centers { not at.is_closer_than(@least_width, center) }
  claim @centers == if result { old @centers + [at] } else { old @centers }
  claim @least_width == old @least_width

  if not @near(at, @least_width).is_empty() { return false }
  @buckets[bucket_of(at)].push(@centers.size)
  @centers.push(at)
  true
}

// Moves a cell unless that would crowd another, and returns whether it did.
pub fn Ground.move(edit self, id: Size, to: Point) -> Bool {
  require id < @centers.size
  claim result == every other, center in old @centers {
    other == id or not to.is_closer_than(@least_width, center)
  }

  claim @centers.size == old @centers.size and @least_width == old @least_width
  claim every other, center in old @centers {
    @centers[other] == if result and other == id { to } else { center }
  }

  if @near(to, @least_width).any(other => other != id) { return false }
  @buckets[bucket_of(@centers[id])].retain(other => other != id)
  @buckets[bucket_of(to)].push(id)
  @centers[id] = to
  true
}
