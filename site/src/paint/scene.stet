// Paints a whole scene, from the back to the front.
import browser
import math { tau }
import ../rules/comb { Comb }
import ../rules/design { Design }
import ../rules/layout { Layout }
import ../rules/stores { Store }
import ../rules/timeline { Progress, Stage }
import ./cells
import ./label
import ./overlay
import ./pen { Pen, add_polygon, glow }
import ./picture { Framing, cover }

// The large parts are shared, since there's a new scene for each frame.
pub data Scene {
  design: Design,
  comb: Frozen<Comb>,
  stores: Frozen<List<Store>>,
  progress: Progress,
  layout: Layout?,
}

// `density` is in pixels to a hundredth of a millimeter. Sizing the canvas also wipes it, and
// resets its pen.
pub fn Scene.paint(self, canvas: HTMLCanvasElement, density: F64) {
  pen = canvas.get_context("2d") else return
  framing = Framing(@design, @layout)
  canvas.width = (density * framing.width).round()
  canvas.height = (density * framing.height).round()
  (middle_x, middle_y) = (density * framing.width / 2.0, density * framing.height / 2.0)
  if @layout?.cut is some(:circle(_)) {
    pen.arc(middle_x, middle_y, middle_x, 0, tau)
    pen.clip()
  }

  scale = density * framing.scale
  pen.set_transform(scale, 0, 0, scale, density * framing.x, density * framing.y)
  pen.line_cap = :round
  pen.line_join = :round

  picture.paint_backdrop(pen, @design, framing)
  paint_halo(pen, self, scale)
  pen.save()
  trace_outline(pen, @comb)
  pen.clip()
  paint_cells(pen, self)
  paint_lamplight(pen)
  if timeline.have_patches_met(@progress) {
    if @design.marks_odd_cells { overlay.mark_odd_cells(pen, @comb.whole, @design.mark_style) }

    if @design.traces_lines { overlay.trace_meeting_lines(pen, @comb.meeting_walls) }
  }

  pen.restore()
  paint_rim(pen, @comb)
  if @layout is some(layout) {
    pen.set_transform(density, 0, 0, density, middle_x, middle_y)
    label.paint(pen, layout.lines, @design.backdrop)
  } else {
    picture.paint_lettering(pen, @design)
  }
}

fn trace_outline(pen: Pen, comb: Comb) {
  pen.begin_path()
  add_polygon(pen, comb.outline)
}

// The light that spills around the comb. A shadow's blur is in pixels, whatever the pen's scale.
fn paint_halo(pen: Pen, scene: Scene, scale: F64) {
  pen.save()
  trace_outline(pen, scene.comb)
  pen.shadow_color = "rgb(255 150 20 / {0.25 + 0.5 * Stage.grow.share_done(scene.progress)})"
  pen.shadow_blur = if scene.design.backdrop == :clear { 0.0 } else { 1000.0 * scale }
  pen.fill_style = "#261004"
  pen.fill()
  pen.restore()
}

fn paint_cells(pen: Pen, scene: Scene) {
  last_born = scene.stores.map(store => store.cell.site.born).max() else return
  for store in scene.stores {
    growth = Stage.grow.wave(scene.progress, store.cell.site.born / last_born)
    fullness = Stage.fill.wave(scene.progress, store.order)
    if growth == 0.0 { continue }
    cells.paint_walls(pen, store.cell, growth)
    if fullness < 1.0 { cells.paint_empty(pen, store.cell, growth) }
    if fullness > 0.0 { cells.paint_store(pen, store, scene.design, fullness) }
  }
}

fn paint_lamplight(pen: Pen) {
  pen.global_composite_operation = :overlay
  pen.fill_style = glow(pen, -1200.0, -2600.0, 10_000.0, [
    "rgb(255 225 170 / 0.4)",
    "rgb(240 160 80 / 0.2)",
    "rgb(110 60 0 / 0.3)",
    "rgb(40 25 0 / 0.6)",
  ])
  cover(pen)
  pen.global_composite_operation = :screen
  pen.fill_style = glow(pen, -1200.0, -2600.0, 4800.0, [
    "rgb(255 232 190 / 0.42)",
    "rgb(255 190 100 / 0.14)",
    "rgb(255 160 30 / 0)",
  ])
  cover(pen)
  pen.global_composite_operation = :source_over
}

fn paint_rim(pen: Pen, comb: Comb) {
  trace_outline(pen, comb)
  pen.stroke_style = "#6a2c03"
  pen.line_width = 150
  pen.stroke()
  pen.stroke_style = glow(pen, -3000.0, -6000.0, 14_000.0, ["#fff0b8", "#f6b93f", "#c9761a"])
  pen.line_width = 70
  pen.stroke()
}
