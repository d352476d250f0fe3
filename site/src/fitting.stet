// What the design is made into: a picture, or a label with its layout. That takes the browser's own
// measures of the lettering, which a live value can't ask for, so a task keeps it up to date.
import browser
import ./paint/label
import ./paint/pen { Pen }
import ./paint/scene { Product }
import ./rules/arranging { arrange }
import ./rules/format { Cut }
import ./rules/layout { Brief, Layout }
import ./rules/outline { Outline }
import ./rules/wording { Passage, passages }
import ./studio

data Order { cut: Cut?, outline: Outline, passages: List<Passage> }

live order = Order {
  cut: studio.design.cut(),
  outline: studio.design.outline,
  passages: passages(studio.design),
}

// A label that's too full is laid out without its lettering.
type Fit = picture | fits(Layout) | too_full(Layout)

var fit: Fit = :picture

pub live is_too_full = @fit is :too_full(_)

pub live product: Product = match @fit {
  :picture => :picture
  :fits(layout) | :too_full(layout) => :label(layout)
}

// A file's tasks run before the page is drawn, so no view ever sees the fit of an earlier order.
task keep_fitted {
  restart on @order

  @fit = fit_of(@order)
}

fn fit_of(wanted: Order) -> Fit {
  cut = wanted.cut else return :picture
  pen = document.create_element("canvas").get_context("2d") else panic("a new canvas has a pen")
  brief = Brief {
    cut,
    outline: wanted.outline.corners(),
    passages: wanted.passages,
    figure_height: label.figure_height(pen),
  }

  if arranged(brief, pen) is some(layout) { return :fits(layout) }
  bare = arranged(Brief { ..brief, passages: [] }, pen)
  :too_full(bare else panic("a comb by itself fits on any label"))
}

fn arranged(brief: Brief, pen: Pen) -> Layout? {
  arrange(brief, (passage, row) => label.measure(pen, passage, row))
}
