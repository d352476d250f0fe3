// The controls that the panels share.
import ../studio

pub view Switch(label: Str, is_on: Bool, on.flip: Bool) {
  <label>
    <input type="checkbox" role="switch" checked={is_on} on.change={on.flip(checked)}/>
    {label}
  </label>
}

// A row of buttons, of which the chosen one is pressed. For a screen reader, `spoken_label` takes
// the place of the row's label, and `spoken_noun` follows each button's.
pub view Choices<T: Copy + Equal + Owned>(
  label: Str,
  options: [T],
  label_of: fn(T) -> Str,
  chosen: T,
  spoken_label: Str? = none,
  spoken_noun: Str? = none,
  is_disabled: Bool = false,
  on.choose: T,
) {
  <div class="choice">
    {label}
    <div class="segmented" role="group" aria-label={spoken_label else label}>
      for i, option in options key i {
        <button
          class="small"
          aria-label={spoken_noun.map(noun => "{label_of(option)} {noun}")}
          aria-pressed={option == chosen}
          disabled={is_disabled}
          on.click={on.choose(option)}
        >
          {label_of(option)}
        </button>
      }
    </div>
  </div>
}

// `reading` is the amount in words, with its unit. However far the slider is dragged, that's one
// step for Undo.
pub view Slider(
  label: Str,
  reading: Str,
  amount: Int,
  shows_label: Bool = true,
  on.slide: Int,
  ...input,
) {
  <label class="slider">
    if shows_label { <span>{label}</span> }
    <input
      type="range"
      aria-label={label}
      aria-valuetext={reading}
      ...
      value={amount}
      on.input={on.slide(value)}
      on.change={studio.finish_gesture()}
      on.blur={studio.finish_gesture()}
    />
    <span class="reading" aria-hidden="true">{reading}</span>
  </label>
}

// All that's typed before the field is left is one step for Undo.
pub view TextField(label: Str, ...input) {
  <label class="choice">
    {label}
    <input dir="auto" ... on.change={studio.finish_gesture()}/>
  </label>
}

// A number is only taken once it's finished, since 5001 would pass through 50 and 500 on its way.
pub view NumberField(label: Str, unit: Str, text: Str, on.enter: Text) {
  <label class="choice">
    {label}
    <span class="input">
      <input inputmode="numeric" aria-label={label} value={text} on.change={on.enter(value)}/>
      <span>{unit}</span>
    </span>
  </label>
}
