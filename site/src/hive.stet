// The comb that the design gives. Each stage is worked out again only when its own inputs change.
import ./paint/picture { Scene }
import ./playback
import ./rules/comb { Comb }
import ./rules/mesh { Mesh }
import ./rules/seams
import ./rules/stores { fill }
import ./rules/timeline
import ./studio

live plan = studio.design.plan
live outline = studio.design.outline
live nest = studio.design.nest
live round = timeline.round_at(playback.progress)

live sheets = seams.build(@plan)
live mesh = Mesh.of(@sheets[@round])
pub live comb = Frozen.of(Comb(@mesh, @outline.corners()))
live stores = Frozen.of(fill(@comb.whole + @comb.cut, @nest))

pub live scene = Scene {
  design: studio.design,
  comb: @comb,
  stores: @stores,
  progress: playback.progress,
}

// A start doesn't grow if an earlier one has left no room for its first cell.
pub fn has_grown(start: Size) -> Bool { @sheets[0].sites.any(site => site.patch == start) }
