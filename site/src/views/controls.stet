// The controls that the panels share.
import ../studio

pub view Switch(label: Str, is_on: Bool, on.flip: Bool) {
  <label>
    <input type="checkbox" role="switch" checked={is_on} on.change={on.flip(checked)}/>
    {label}
  </label>
}

// `reading` is the amount in words, with its unit. However far the slider is dragged, that's one
// step for Undo.
pub view Slider(
  label: Str,
  reading: Str,
  amount: Int,
  shows_label: Bool = true,
  on.slide: Int,
  ...input,
) {
  <label class="slider">
    if shows_label { <span>{label}</span> }
    <input
      type="range"
      aria-label={label}
      aria-valuetext={reading}
      ...
      value={amount}
      on.input={on.slide(value)}
      on.change={studio.finish_gesture()}
      on.blur={studio.finish_gesture()}
    />
    <span class="reading" aria-hidden="true">{reading}</span>
  </label>
}
