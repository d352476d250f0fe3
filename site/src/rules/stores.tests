import ./sheet { Site }

// Ten cells in a row, 10 mm apart, from x = 0.
const row =
  List.filled_by(10, i => Cell(Site { patch: 0, width: 1000, born: 0.0 }, Point(i * 1000, 0), []))

fn places_of(content: Content, nest: Nest) -> List<Int> {
  fill(row, nest)
    .filter(store => store.content == content)
    .map(store => store.cell.center.x / 1000)
    .sorted()
}

test "brood is nearest to the nest, then pollen, then honey" {
  nest = Nest { at: Spot(6000, 0), brood: 30, pollen: 20 }
  expect places_of(:brood, nest) == [5, 6, 7]
  expect places_of(:pollen, nest) == [4, 8]
  expect places_of(:honey, nest) == [0, 1, 2, 3, 9]
}

test "with no brood or pollen, it's all honey" {
  expect places_of(:honey, Nest { brood: 0, pollen: 0 }).size == 10
}

expect fill([], Nest {}).is_empty()
