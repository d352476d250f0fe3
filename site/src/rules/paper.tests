// The columns, the rows, and whether the labels are turned.
fn tiling_of(paper: Paper, cut: Cut) -> (Int, Int, Bool) {
  all = boxes(paper, cut)
  columns = all.count(box => box.top == all[0].top)
  (columns, all.size / columns, is_turned(paper, cut))
}

fn cuts_of(paper: Paper, cut: Cut) -> List<Area> {
  boxes(paper, cut).map(box => Area {
    left: box.left + 200,
    top: box.top + 200,
    right: box.right - 200,
    bottom: box.bottom - 200,
  })
}

test "A4 holds 8 jar labels of 90 by 60, in a centered block" {
  cuts = cuts_of(:a4, :rectangle(90, 60))
  expect tiling_of(:a4, :rectangle(90, 60)) == (2, 4, false)
  expect cuts[0] == Area { left: 1300, top: 2250, right: 10_300, bottom: 8250 }
  expect cuts[1].left == 10_700 and cuts[2].top == 8650
}

test "labels are turned only if more then fit" {
  expect tiling_of(:a4, :rectangle(60, 80)) == (2, 4, true)
  expect tiling_of(:letter, :rectangle(60, 80)) == (3, 3, false)
  expect tiling_of(:a4, :rectangle(91, 60)) == (2, 4, false)
  expect tiling_of(:a4, :rectangle(92, 60)) == (1, 4, false)
  expect tiling_of(:a4, :rectangle(40, 40)) == (4, 6, false)
  expect tiling_of(:a4, :rectangle(150, 150)) == (1, 1, false)
}

test "A4 holds 8 lids of 60, and Letter holds 12" {
  expect boxes(:a4, :circle(60)).size == 8 and boxes(:letter, :circle(60)).size == 12
  expect guides(:letter, :circle(60))[0] == :ring(4395, 4370, 3020)
}

test "every guide is on the paper, 5 mm from its edges, and outside every cut" (
  paper: Paper,
  cut: Cut,
) {
  for guide in guides(paper, cut) {
    match guide {
      :tick(tick) => {
        expect tick.left >= 500 and tick.right <= paper.width - 500
        expect tick.top >= 500 and tick.bottom <= paper.height - 500
        for label in cuts_of(paper, cut) {
          expect tick.right < label.left
            or tick.left > label.right
            or tick.bottom < label.top
            or tick.top > label.bottom
        }
      }
      :ring(x, y, radius) => for label in cuts_of(paper, cut) {
        apart =
          F64((label.left + label.right) / 2 - x).hypot(F64((label.top + label.bottom) / 2 - y))
        expect (apart - F64(radius)).abs() > F64(cut.width() / 2 + guide_thickness)
      }
    }
  }
}

test "every edge of every cut has a tick in line with it at both ends, or else a ring" (
  paper: Paper,
  cut: Cut,
) {
  all = guides(paper, cut)
  for label in cuts_of(paper, cut) {
    if cut is :circle(_) {
      (x, y) = ((label.left + label.right) / 2, (label.top + label.bottom) / 2)
      expect all.has(:ring(x, y, cut.width() / 2 + 20))
      continue
    }

    for (x, right) in [(label.left, -100), (label.right, 100)] {
      for (y, down) in [(label.top, -100), (label.bottom, 100)] {
        expect is_ticked(all, x + right, y) and is_ticked(all, x, y + down)
      }
    }
  }
}

fn is_ticked(all: [Guide], x: Int, y: Int) -> Bool {
  all.any(
    guide => guide is :tick(tick) and tick.left < x < tick.right and tick.top < y < tick.bottom
  )
}
