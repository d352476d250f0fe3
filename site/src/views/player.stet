import icons { Icon }
import ../fitting
import ../playback
import ../rules/timeline { Stage }

pub view Player(edit shows_pins: Bool) {
  stage = timeline.stage_at(playback.progress)
  offer = if playback.is_playing { "Pause" } else if stage is none { "Grow again" } else { "Play" }
  icon = if playback.is_playing {
    icons.pause
  } else if stage is none {
    icons.rotate_ccw
  } else {
    icons.play
  }

  hint = if @shows_pins {
    "Click the comb to add a start. Drag a pin to move it, or its lever to tilt it."
  } else if fitting.product is :picture {
    "This is the picture as it will be saved."
  } else {
    "The dashed line shows the cut, and isn't saved."
  }

  <div class="player">
    <button class="play" on.click={playback.play_or_pause()}><Icon name={icon}/>{offer}</button>
    <div class="track">
      <input
        type="range"
        aria-label="Progress"
        aria-valuetext="{playback.progress * 100 / timeline.end}%"
        min="0"
        max={timeline.end}
        value={playback.progress}
        on.input={playback.stop_at(value)}
      />
      <ol>
        for each_stage in Stage.all {
          <li style.flex-grow={each_stage.to - each_stage.from} class.current={each_stage == stage}>
            {each_stage.label}
          </li>
        }
      </ol>
    </div>
    <label><input type="checkbox" role="switch" checked={edit @shows_pins}/>"Pins"</label>
    <p class="caption">{stage?.caption else hint}</p>
  </div>
}
