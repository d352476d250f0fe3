// Paints a whole scene, from the back to the front.
import browser
import math { tau }
import ../rules/comb { Comb }
import ../rules/design { Backdrop, Design }
import ../rules/layout { Layout }
import ../rules/stores { Store }
import ../rules/timeline { Progress, Stage }
import ./cells
import ./framing { Framing }
import ./label
import ./overlay
import ./pen { Pen, add_polygon, glow }
import ./picture { picture_reach }

// What the comb is made into.
pub type Product = picture | label(Layout)

pub fn Product.framing(self, design: Design) -> Framing {
  match self {
    :picture => picture.framing_of(design)
    :label(layout) => label.framing_of(layout)
  }
}

// The large parts are shared, since there's a new scene for each frame.
pub data Scene {
  design: Design,
  comb: Frozen<Comb>,
  stores: Frozen<List<Store>>,
  progress: Progress,
  product: Product,
}

// `density` is in pixels to a hundredth of a millimeter. Sizing the canvas also wipes it, and
// resets its pen.
pub fn Scene.paint(self, canvas: HTMLCanvasElement, density: F64) {
  pen = canvas.get_context("2d") else return
  framing = @product.framing(@design)
  canvas.width = (density * framing.width).round()
  canvas.height = (density * framing.height).round()
  match @product {
    :picture => {
      paint_comb(pen, self, framing, density, glow_radius: 12_000.0)
      picture.paint_lettering(pen, @design)
    }
    :label(layout) => {
      (middle_x, middle_y) = (density * framing.width / 2.0, density * framing.height / 2.0)
      if layout.cut is :circle(_) {
        pen.arc(middle_x, middle_y, middle_x, 0, tau)
        pen.clip()
      }

      paint_comb(pen, self, framing, density, glow_radius: 0.8 * framing.diagonal())
      pen.set_transform(density, 0, 0, density, middle_x, middle_y)
      label.paint_lettering(pen, layout, @design.backdrop)
    }
  }
}

// Paints the comb on its backdrop, and leaves the pen in the comb's coordinates.
fn paint_comb(pen: Pen, scene: Scene, framing: Framing, density: F64, glow_radius: F64) {
  scale = density * framing.scale
  pen.set_transform(scale, 0, 0, scale, density * framing.x, density * framing.y)
  pen.line_cap = :round
  pen.line_join = :round

  paint_backdrop(pen, scene.design.backdrop, framing, glow_radius)
  paint_halo(pen, scene, scale)
  pen.save()
  trace_outline(pen, scene.comb)
  pen.clip()
  paint_cells(pen, scene)
  paint_lamplight(pen)
  if timeline.have_patches_met(scene.progress) {
    if scene.design.marks_odd_cells {
      overlay.mark_odd_cells(pen, scene.comb.whole, scene.design.mark_style)
    }

    if scene.design.traces_lines { overlay.trace_meeting_lines(pen, scene.comb.meeting_walls) }
  }

  pen.restore()
  paint_rim(pen, scene.comb)
}

fn paint_backdrop(pen: Pen, backdrop: Backdrop, framing: Framing, radius: F64) {
  pen.fill_style = match backdrop {
    :dark => glow(pen, 0.0, 0.0, radius, ["#6b3406", "#452004", "#1f0f04", "#120903"])
    :paper => glow(pen, 0.0, 0.0, radius, ["#fff9e8", "#fdf4dc", "#f3e2ba"])
    :clear => return
  }

  // This goes well past every edge, since the canvas is rounded to whole pixels.
  diagonal = framing.diagonal()
  pen.fill_rect(-diagonal, -diagonal, 2.0 * diagonal, 2.0 * diagonal)
}

fn trace_outline(pen: Pen, comb: Comb) {
  pen.begin_path()
  add_polygon(pen, comb.outline)
}

// The light that spills around the comb. A shadow's blur is in pixels, whatever the pen's scale.
fn paint_halo(pen: Pen, scene: Scene, scale: F64) {
  pen.save()
  trace_outline(pen, scene.comb)
  pen.shadow_color = "rgb(255 150 20 / {0.25 + 0.5 * Stage.grow.share_done(scene.progress)})"
  pen.shadow_blur = if scene.design.backdrop == :clear { 0.0 } else { 1000.0 * scale }
  pen.fill_style = "#261004"
  pen.fill()
  pen.restore()
}

fn paint_cells(pen: Pen, scene: Scene) {
  last_born = scene.stores.map(store => store.cell.site.born).max() else return
  for store in scene.stores {
    growth = Stage.grow.wave(scene.progress, store.cell.site.born / last_born)
    fullness = Stage.fill.wave(scene.progress, store.order)
    if growth == 0.0 { continue }
    cells.paint_walls(pen, store.cell, growth)
    if fullness < 1.0 { cells.paint_empty(pen, store.cell, growth) }
    if fullness > 0.0 { cells.paint_store(pen, store, scene.design, fullness) }
  }
}

fn paint_lamplight(pen: Pen) {
  pen.global_composite_operation = :overlay
  pen.fill_style = glow(pen, -1200.0, -2600.0, 10_000.0, [
    "rgb(255 225 170 / 0.4)",
    "rgb(240 160 80 / 0.2)",
    "rgb(110 60 0 / 0.3)",
    "rgb(40 25 0 / 0.6)",
  ])
  cover(pen)
  pen.global_composite_operation = :screen
  pen.fill_style = glow(pen, -1200.0, -2600.0, 4800.0, [
    "rgb(255 232 190 / 0.42)",
    "rgb(255 190 100 / 0.14)",
    "rgb(255 160 30 / 0)",
  ])
  cover(pen)
  pen.global_composite_operation = :source_over
}

// Fills the whole comb, and more.
fn cover(pen: Pen) {
  pen.fill_rect(-picture_reach, -picture_reach, 2.0 * picture_reach, 3.0 * picture_reach)
}

fn paint_rim(pen: Pen, comb: Comb) {
  trace_outline(pen, comb)
  pen.stroke_style = "#6a2c03"
  pen.line_width = 150
  pen.stroke()
  pen.stroke_style = glow(pen, -3000.0, -6000.0, 14_000.0, ["#fff0b8", "#f6b93f", "#c9761a"])
  pen.line_width = 70
  pen.stroke()
}
