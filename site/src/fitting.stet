// The layout of the design's label. It takes the browser's own measures of the lettering, which a
// live value can't ask for, so a task keeps it up to date.
import browser
import ./paint/label
import ./rules/arranging { arrange }
import ./rules/format { Cut }
import ./rules/layout { Brief, Layout }
import ./rules/outline { Outline }
import ./rules/wording { Passage, passages }
import ./studio

data Order { cut: Cut?, outline: Outline, passages: List<Passage> }

live order = Order {
  cut: studio.design.cut(),
  outline: studio.design.outline,
  passages: passages(studio.design),
}

// A picture has no layout. A label that doesn't fit is shown without its lettering.
pub var shown: Layout? = none
var fitted_order: Order? = none
pub live is_fitted = @order.cut is none or @fitted_order == @order

task fit {
  restart on @order

  cut = @order.cut else {
    @shown = none
    return
  }

  pen = document.create_element("canvas").get_context("2d") else panic("a new canvas has a pen")
  brief = Brief {
    cut,
    outline: @order.outline.corners(),
    passages: @order.passages,
    figure_height: label.figure_height(pen),
  }

  @shown = arrange(brief, (passage, row) => label.measure(pen, passage, row))
  @fitted_order = if @shown is none { none } else { @order }
  if @shown is none {
    @shown =
      arrange(Brief { ..brief, passages: [] }, (passage, row) => label.measure(pen, passage, row))
  }
}
