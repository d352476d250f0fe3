import widgets/toasts
import ../rules/design { Backdrop, Phrase, Producer, longest_phrase, longest_producer }
import ../rules/format { Format, Measure, least_measure, most_measure }
import ../rules/weight { Grams, least_grams, most_grams }
import ../studio
import ./controls { Choices }

pub view Lettering() {
  <section>
    <h2>"Label"</h2>
    // There's an outline that's called Jar, too.
    <Choices
      label="Format"
      options={Format.all}
      label_of={it => it.label}
      chosen={studio.design.format}
      spoken_noun="format"
      on.choose={studio.change(it => it.format = value)}
    />
    <Measures/>
    <LineField
      label="Name"
      line={studio.design.title}
      example="Hollow Oak Honey"
      on.write={studio.adjust(it => it.title = value)}
    />
    <LineField
      label="Small print"
      line={studio.design.subtitle}
      example="Raw wildflower honey"
      on.write={studio.adjust(it => it.subtitle = value)}
    />
    if studio.design.format == :jar { <JarWording/> }
    <Choices
      label="Backdrop"
      options={Backdrop.all}
      label_of={it => it.label}
      chosen={studio.design.backdrop}
      on.choose={studio.change(it => it.backdrop = value)}
    />
  </section>
}

view Measures() {
  design = studio.design

  match design.format {
    :picture => {}
    :jar => {
      <MeasureField
        label="Width"
        measure={design.jar_width}
        on.set={studio.change(it => it.jar_width = value)}
      />
      <MeasureField
        label="Height"
        measure={design.jar_height}
        on.set={studio.change(it => it.jar_height = value)}
      />
    }
    :lid => {
      <MeasureField
        label="Diameter"
        measure={design.lid_diameter}
        on.set={studio.change(it => it.lid_diameter = value)}
      />
    }
  }
}

view MeasureField(label: Str, measure: Measure, on.set: Measure) {
  fn enter(typed: Str) {
    if typed.trim().to_int() is some(number) and Measure.of(number) is some(entered) {
      on.set(entered)
    } else {
      refuse("{label} has to be whole millimeters, from {least_measure} to {most_measure}.")
    }
  }

  <NumberField label={label} unit="mm" text="{measure}" on.enter={enter(value)}/>
}

fn refuse(reason: Str) { toasts.show(reason, kind: :warning) }

fn enter_weight(typed: Str) {
  if typed.is_blank() {
    studio.change(it => it.weight = none)
  } else if typed.trim().to_int() is some(number) and Grams.of(number) is some(grams) {
    studio.change(it => it.weight = grams)
  } else {
    refuse("Weight has to be whole grams, from {least_grams} to {most_grams}.")
  }
}

fn write_producer(producer: Producer) { studio.adjust(it => it.producer = producer) }

view JarWording() {
  grams = studio.design.weight.map(it => "{it}") else ""

  <NumberField label="Weight" unit="g" text={grams} on.enter={enter_weight(value)}/>
  <label class="choice">
    "Producer"
    <input
      dir="auto"
      maxlength={longest_producer}
      placeholder="Your name and address"
      value={studio.design.producer}
      on.input={write_producer(value)}
      on.change={studio.finish_gesture()}
    />
  </label>
  <LineField
    label="Batch"
    line={studio.design.batch}
    example="Lot and best-before date"
    on.write={studio.adjust(it => it.batch = value)}
  />
}

// A number is only taken once it's finished, since 5001 would pass through 50 and 500 on its way.
view NumberField(label: Str, unit: Str, text: Str, on.enter: Text) {
  <label class="choice">
    {label}
    <span class="input">
      <input inputmode="numeric" aria-label={label} value={text} on.change={on.enter(value)}/>
      <span>{unit}</span>
    </span>
  </label>
}

// All that's typed before the field is left is one step for Undo.
view LineField(label: Str, line: Phrase, example: Str, on.write: Phrase) {
  <label class="choice">
    {label}
    <input
      dir="auto"
      maxlength={longest_phrase}
      placeholder={example}
      value={line}
      on.input={on.write(value)}
      on.change={studio.finish_gesture()}
    />
  </label>
}
