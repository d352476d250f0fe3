import ../testing/pdf_reader { Page, page_of }

fn printed(paper: Paper, cut: Cut) -> Page {
  page_of(sheet(paper, cut, Packed { width: 1, height: 1, colors: [10, 13], opacities: [255] }))
}

test "on A4, the first cut of a jar label of 90 by 60 is from 13 to 103 mm, and 22.5 to 82.5" {
  page = printed(:a4, :rectangle(90, 60))
  expect page.width.is_near(210.0, 0.01) and page.height.is_near(297.0, 0.01)
  expect page.labels.size == 8 and page.labels[0].top_left.is_at(11.0, 20.5)
  expect page.labels[0].top_right.is_at(105.0, 20.5)
    and page.labels[0].bottom_left.is_at(11.0, 84.5)
  expect page.labels[1].top_left.is_at(105.0, 20.5) and page.labels[2].top_left.is_at(11.0, 84.5)
}

test "a label that's turned goes clockwise, and isn't mirrored or stretched" {
  label = printed(:a4, :rectangle(60, 80)).labels[0]
  expect label.top_left.is_at(105.0, 20.5) and label.top_right.is_at(105.0, 84.5)
  expect label.bottom_left.is_at(21.0, 20.5)
}

test "on Letter, the first lid of 60 is centered 43.95 mm across and 43.7 down" {
  page = printed(:letter, :circle(60))
  expect page.width.is_near(215.9, 0.01) and page.height.is_near(279.4, 0.01)
  expect page.labels.size == 12 and page.labels[0].top_left.is_at(43.95 - 32.0, 43.7 - 32.0)
}

fn mm(length: Int) -> F64 { F64(length) / 100.0 }

test "the page has a label in each box and each guide in its place, and nothing else" (
  paper: Paper,
  cut: Cut,
) {
  page = printed(paper, cut)
  expect page.labels.size == boxes(paper, cut).size and page.paths.size == guides(paper, cut).size
  for i, box in boxes(paper, cut) {
    (a, b, c) = (page.labels[i].top_left, page.labels[i].top_right, page.labels[i].bottom_left)
    expect (b.x - a.x).hypot(b.y - a.y).is_near(mm(cut.width() + 400), 0.01)
    expect (c.x - a.x).hypot(c.y - a.y).is_near(mm(cut.height() + 400), 0.01)
    expect c.is_at(mm(box.left), mm(box.bottom)) and b.is_at(mm(box.right), mm(box.top))
      or c.is_at(mm(box.left), mm(box.top)) and b.is_at(mm(box.right), mm(box.bottom))
  }

  for i, guide in guides(paper, cut) {
    path = page.paths[i]
    match guide {
      :tick(tick) => expect path[0].is_at(mm(tick.left), mm(tick.top))
        and path[1].is_at(mm(tick.right), mm(tick.bottom))
      :ring(x, y, radius) => {
        expect path.size == 9 and path[8] == path[0] and path[4].is_at(mm(x - radius), mm(y))
        expect path.all(at => (at.x - mm(x)).hypot(at.y - mm(y)).is_near(mm(radius), 0.03))
      }
    }
  }
}
