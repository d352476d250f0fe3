import ../rules/design { Backdrop, Line, longest_line }
import ../rules/format { Format }
import ../studio

pub view Lettering() {
  <section>
    <h2>"Label"</h2>
    <div class="choice">
      "Format"
      <div class="segmented" role="group" aria-label="Format">
        for format in Format.all {
          // There's an outline that's called Jar, too.
          <button
            class="small"
            aria-label="{format.label} format"
            aria-pressed={studio.design.format == format}
            on.click={studio.change(it => it.format = format)}
          >
            {format.label}
          </button>
        }
      </div>
    </div>
    <LineField
      label="Name"
      line={studio.design.title}
      example="Hollow Oak Honey"
      on.write={studio.adjust(it => it.title = value)}
    />
    <LineField
      label="Small print"
      line={studio.design.subtitle}
      example="Raw wildflower, 340 g"
      on.write={studio.adjust(it => it.subtitle = value)}
    />
    <div class="choice">
      "Backdrop"
      <div class="segmented" role="group" aria-label="Backdrop">
        for backdrop in Backdrop.all {
          <button
            class="small"
            aria-pressed={studio.design.backdrop == backdrop}
            on.click={studio.change(it => it.backdrop = backdrop)}
          >
            {backdrop.label}
          </button>
        }
      </div>
    </div>
  </section>
}

// All that's typed before the field is left is one step for Undo.
view LineField(label: Str, line: Line, example: Str, on.write: Line) {
  <label class="choice">
    {label}
    <input
      maxlength={longest_line}
      placeholder={example}
      value={line}
      on.input={on.write(value)}
      on.change={studio.finish_gesture()}
    />
  </label>
}
