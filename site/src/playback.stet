// How far the comb's making has been played.
import ./rules/timeline { Progress }

const milliseconds_in_all = 7500.0

fn prefers_stillness() -> Bool { Window.matches_media("(prefers-reduced-motion: reduce)") }

fn first_position() -> F64 {
  if prefers_stillness() { F64(timeline.end) } else { 0.0 }
}

var position = first_position()
pub var is_playing = not prefers_stillness()
pub live progress: Progress = @position.to_int_clamped(0, timeline.end)

task advance {
  run while @is_playing

  var last_frame = await Window.next_frame()
  while @progress < timeline.end {
    now = await Window.next_frame()

    // A hidden tab gets no frames, and shouldn't skip ahead when it's shown again.
    @position += min(now - last_frame, 250.0) / milliseconds_in_all * F64(timeline.end)
    last_frame = now
  }

  @is_playing = false
}

pub fn play_or_pause() {
  if @progress == timeline.end { @position = 0.0 }
  @is_playing = not @is_playing
}

// Shows a new comb from its beginning.
pub fn restart() {
  @position = first_position()
  @is_playing = not prefers_stillness()
}

pub fn stop_at(moment: Progress) {
  @is_playing = false
  @position = F64(moment)
}
