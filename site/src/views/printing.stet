import ../fitting
import ../rules/paper { Paper, boxes }
import ../studio
import ./controls { Choices }

pub view Printing() {
  :label(layout) = fitting.product else return
  count = boxes(studio.design.paper, layout.cut).size

  <section>
    <h2>"Sheet"</h2>
    <Choices
      label="Paper size"
      options={Paper.all}
      label_of={it => it.label}
      chosen={studio.design.paper}
      on.choose={studio.change(it => it.paper = value)}
    />
    <small role="status">
      "One {studio.design.paper.label} sheet holds {count.with_noun("label", "labels")}. "
      "Print it at actual size, and not to fit the page."
    </small>
    <small>
      if layout.cut is :circle(_) {
        "Cut just inside each gray ring."
      } else {
        "Cut in line with the gray ticks."
      }
    </small>
  </section>
}
