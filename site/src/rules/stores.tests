import ./foundation { Site }

// Ten cells in a row, 10 mm apart, from x = 0.
const row =
  List.filled_by(10, i => Cell(Site { patch: 0, width: 1000, born: 0.0 }, Point(i * 1000, 0), []))

fn places_of(content: Content, nest: Nest) -> List<Int> {
  fill(row, nest)
    .filter(store => store.content == content)
    .map(store => store.cell.center.x / 1000)
    .sorted()
}

test "brood is nearest to the nest, then pollen, then honey" {
  nest = Nest { at: Spot(6000, 0), brood: 30, pollen: 20 }
  expect places_of(:brood, nest) == [5, 6, 7]
  expect places_of(:pollen, nest) == [4, 8]
  expect places_of(:honey, nest) == [0, 1, 2, 3, 9]
}

test "with no brood or pollen, it's all honey" {
  expect places_of(:honey, Nest { brood: 0, pollen: 0 }).size == 10
}

expect fill([], Nest {}).is_empty()

// The claims order the cells by `remoteness`, so this holds that to plain distance. A nest is 15%
// flatter than a circle, and its bands are ragged by 6 mm.
test "no cell is filled before one that's much nearer to the nest" (
  places: List<Spot>,
  nest: Nest,
) {
  cells = places.map(place => Cell(Site { patch: 0, width: 540, born: 0.0 }, place.point(), []))
  stores = fill(cells + row, nest)
  distances = stores.map(store => store.cell.center.distance(nest.at.point()))
  for later, store in stores {
    expect 0.0 <= store.order < 1.0
    for earlier in 0..later {
      expect 0.85 * distances[earlier] <= distances[later] + 601.0
      expect stores[earlier].order < store.order
    }
  }
}
