// A comb's making can be played, or stopped at any moment. This says what shows at each one.
import ./seams

pub const end = 1000
pub type Progress = Int where 0 <= it <= end

pub table Stage | from: Progress | to: Progress | label: Str | caption: Str {
  grow          | 0              | 450          | "Grow"     | "Each patch spreads from its start, at its own tilt."
  relax         | 450            | 650          | "Relax"    | "The cells along each meeting line shift until they fit."
  fill          | 650            | 1000         | "Fill"     | "Brood goes in the middle, then pollen, then honey."
}

// It's none once the comb is finished.
pub fn stage_at(progress: Progress) -> Stage? {
  Stage.all.first_where(stage => progress < stage.to)
}

pub fn have_patches_met(progress: Progress) -> Bool { progress >= Stage.grow.to }

// How much of a stage is done, from 0 to 1.
pub fn Stage.share_done(self, progress: Progress) -> F64 {
  F64(progress.clamp(@from, @to) - @from) / F64(@to - @from)
}

// The first rounds move the cells the most, so they're shown for the longest.
pub fn round_at(progress: Progress) -> Size {
  (Stage.relax.share_done(progress).powi(2) * F64(seams.rounds)).to_int_clamped(0, seams.rounds)
}

// A stage passes over the comb as a wave. This is how far along one cell is, from 0 to 1, given its
// `order`, which is 0 for the first cell and 1 for the last.
pub fn Stage.wave(self, progress: Progress, order: F64) -> F64 {
  width = 0.125
  ((@share_done(progress) * (1.0 + width) - order) / width).clamp(0.0, 1.0)
}

expect [0, 449, 450, 999, 1000].map(at => stage_at(at)?.label else "")
  == ["Grow", "Grow", "Relax", "Fill", ""]

expect [0, 450, 550, 650, 1000].map(at => round_at(at)) == [0, 0, 2, 10, 10]

test "a stage begins with no cell started, and ends with every cell done" {
  for stage in Stage.all {
    expect stage.wave(stage.from, 0.0) == 0.0 and stage.wave(stage.to, 1.0) == 1.0
  }
}
