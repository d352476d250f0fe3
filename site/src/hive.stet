// The comb that the design gives. Each stage is worked out again only when its own inputs change.
import ./bees { Bees }
import ./fitting
import ./paint/scene { Scene }
import ./playback
import ./rules/comb { Comb }
import ./rules/stores { fill }
import ./rules/timeline
import ./studio

live plan = studio.design.plan
live outline = studio.design.outline
live nest = studio.design.nest
live round = timeline.round_at(playback.progress)

live built = Bees.build(@plan, @outline, @round)

// A comb that fails the check of its walls isn't drawn, counted or saved.
pub live is_sound = @built is not none
pub live comb = Frozen.of(@built?.comb else Comb.bare(@outline.corners()))
live stores = Frozen.of(fill(@comb.whole + @comb.cut, @nest))

pub live scene = Scene {
  design: studio.design,
  comb: @comb,
  stores: @stores,
  progress: playback.progress,
  product: fitting.product,
}

pub live can_save = @is_sound and not fitting.is_too_full
pub live framing = fitting.product.framing(studio.design)

pub fn is_crowded_out(start: Size) -> Bool { @built is some(built) and not built.has_grown[start] }
