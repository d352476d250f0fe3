// The comb that the design gives. Each stage is worked out again only when its own inputs change.
import ./paint/picture { Scene }
import ./playback
import ./rules/builder
import ./rules/stores { fill }
import ./rules/timeline
import ./studio

live plan = studio.design.plan
live outline = studio.design.outline
live nest = studio.design.nest
live round = timeline.round_at(playback.progress)

live built = builder.build(@plan, @outline, @round)
pub live comb = Frozen.of(@built.comb)
live stores = Frozen.of(fill(@comb.whole + @comb.cut, @nest))

pub live scene = Scene {
  design: studio.design,
  comb: @comb,
  stores: @stores,
  progress: playback.progress,
}

pub fn has_grown(start: Size) -> Bool { @built.has_grown[start] }
