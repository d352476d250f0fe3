// The comb that the design gives. Each stage is worked out again only when its own inputs change.
import ./rules/comb { Comb }
import ./rules/mesh { Mesh }
import ./rules/seams
import ./rules/stores { fill }
import ./studio

live plan = studio.design.plan
live outline = studio.design.outline
live nest = studio.design.nest

live sheets = seams.build(@plan)
live mesh = Mesh.of(@sheets[seams.rounds])
pub live comb = Comb(@mesh, @outline.corners())
pub live stores = fill(@comb.whole + @comb.cut, @nest)

// A start doesn't grow if an earlier one has left no room for its first cell.
pub fn has_grown(start: Size) -> Bool { @sheets[0].sites.any(site => site.patch == start) }
