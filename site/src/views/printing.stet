import ../fitting
import ../rules/paper { Paper, boxes }
import ../studio

pub view Printing() {
  :label(layout) = fitting.product else return
  count = boxes(studio.design.paper, layout.cut).size

  <section>
    <h2>"Sheet"</h2>
    <div class="choice">
      "Paper size"
      <div class="segmented" role="group" aria-label="Paper size">
        for paper in Paper.all {
          <button
            class="small"
            aria-pressed={studio.design.paper == paper}
            on.click={studio.change(it => it.paper = paper)}
          >
            {paper.label}
          </button>
        }
      </div>
    </div>
    <small role="status">
      "One {studio.design.paper.label} sheet holds {count.with_noun("label", "labels")}. "
      "Print it at actual size, and not to fit the page."
    </small>
    <small>
      if layout.cut is :circle(_) {
        "Cut just inside each gray ring."
      } else {
        "Cut in line with the gray ticks."
      }
    </small>
  </section>
}
