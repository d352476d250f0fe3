import ../hive
import ../paint/overlay
import ../playback
import ../rules/census { Shape }
import ../rules/design { MarkStyle }
import ../rules/timeline
import ../studio
import ./controls { Choices, Switch }

fn tally(shape: Shape) -> Text {
  if not hive.is_sound or not timeline.have_patches_met(playback.progress) { return "–" }
  "{census.count(hive.comb.whole, shape)}"
}

pub view OddCells() {
  <section>
    <h2>"Odd cells"</h2>
    <dl class="census">
      for shape in [Shape.five, Shape.seven, Shape.six, Shape.rare] {
        <div>
          <dt>{shape.label}</dt>
          <dd><Swatch shape={shape}/>{tally(shape)}</dd>
        </div>
      }
    </dl>
    <small>"Cells that the outline cuts aren't counted."</small>
    <Switch
      label="Mark the odd cells"
      is_on={studio.design.marks_odd_cells}
      on.flip={studio.change(it => it.marks_odd_cells = value)}
    />
    <Choices
      label="Style"
      options={MarkStyle.all}
      label_of={it => it.label}
      chosen={studio.design.mark_style}
      spoken_label="Style of the marks"
      is_disabled={not studio.design.marks_odd_cells}
      on.choose={studio.change(it => it.mark_style = value)}
    />
    <Switch
      label="Trace the meeting lines"
      is_on={studio.design.traces_lines}
      on.flip={studio.change(it => it.traces_lines = value)}
    />
  </section>
}

table swatch_sides(shape: Shape) -> Int {
  :five  => 5
  :six   => 6
  :seven => 7
  :rare  => 4
}

view Swatch(shape: Shape) {
  corners = List.filled_by(swatch_sides(shape), i => {
    angle = (360.0 * F64(i) / F64(swatch_sides(shape))).to_radians()
    "{angle.sin().to_fixed(2)},{(-angle.cos()).to_fixed(2)}"
  })

  <svg viewBox="-1.1 -1.1 2.2 2.2" aria-hidden="true">
    <polygon
      points={corners.join(" ")}
      fill={overlay.swatch_color(shape, studio.design.mark_style)}
    />
  </svg>
}
