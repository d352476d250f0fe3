// The panel for the format, its size, the wording and the backdrop.
import widgets/toasts
import ../rules/design { Backdrop, longest_phrase, longest_producer }
import ../rules/format { Format, Measure, least_measure, most_measure }
import ../rules/weight { Grams, least_grams, most_grams }
import ../studio
import ./controls { Choices, NumberField, TextField }

pub view LabelPanel() {
  <section>
    <h2>"Label"</h2>
    // There's an outline that's called Jar too, so a screen reader says "Jar format".
    <Choices
      label="Format"
      options={Format.all}
      label_of={it => it.label}
      chosen={studio.design.format}
      spoken_noun="format"
      on.choose={studio.change(it => it.format = value)}
    />
    <Measures/>
    <TextField
      label="Name"
      maxlength={longest_phrase}
      value={studio.design.title}
      placeholder="Hollow Oak Honey"
      on.input={studio.adjust(it => it.title = value)}
    />
    <TextField
      label="Small print"
      maxlength={longest_phrase}
      value={studio.design.subtitle}
      placeholder="Raw wildflower honey"
      on.input={studio.adjust(it => it.subtitle = value)}
    />
    if studio.design.format == :jar { <JarWording/> }
    <Choices
      label="Backdrop"
      options={Backdrop.all}
      label_of={it => it.label}
      chosen={studio.design.backdrop}
      on.choose={studio.change(it => it.backdrop = value)}
    />
  </section>
}

view Measures() {
  design = studio.design

  match design.format {
    :picture => {}
    :jar => {
      <MeasureField
        label="Width"
        measure={design.jar_width}
        on.set={studio.change(it => it.jar_width = value)}
      />
      <MeasureField
        label="Height"
        measure={design.jar_height}
        on.set={studio.change(it => it.jar_height = value)}
      />
    }
    :lid => {
      <MeasureField
        label="Diameter"
        measure={design.lid_diameter}
        on.set={studio.change(it => it.lid_diameter = value)}
      />
    }
  }
}

view MeasureField(label: Str, measure: Measure, on.set: Measure) {
  fn enter(typed: Str) {
    if typed.trim().to_int() is some(number) and Measure.of(number) is some(entered) {
      on.set(entered)
    } else {
      refuse("{label} has to be whole millimeters, from {least_measure} to {most_measure}.")
    }
  }

  <NumberField label={label} unit="mm" text="{measure}" on.enter={enter(value)}/>
}

fn refuse(reason: Str) { toasts.show(reason, kind: :warning) }

fn enter_weight(typed: Str) {
  if typed.is_blank() {
    studio.change(it => it.weight = none)
  } else if typed.trim().to_int() is some(number) and Grams.of(number) is some(grams) {
    studio.change(it => it.weight = grams)
  } else {
    refuse("Weight has to be whole grams, from {least_grams} to {most_grams}.")
  }
}

view JarWording() {
  grams = studio.design.weight.map(it => "{it}") else ""

  <NumberField label="Weight" unit="g" text={grams} on.enter={enter_weight(value)}/>
  <TextField
    label="Producer"
    maxlength={longest_producer}
    value={studio.design.producer}
    placeholder="Your name and address"
    on.input={studio.adjust(it => it.producer = value)}
  />
  <TextField
    label="Batch"
    maxlength={longest_phrase}
    value={studio.design.batch}
    placeholder="Lot and best-before date"
    on.input={studio.adjust(it => it.batch = value)}
  />
}
