// The panels for the outline, the cells' sizes and what fills them.
import ../rules/design { Honey }
import ../rules/outline { Outline }
import ../rules/point { units_per_mm }
import ../studio
import ./controls { Choices, Slider }

pub view Outlines() {
  <section>
    <h2>"Outline"</h2>
    <div class="outlines" role="group" aria-label="Outline">
      for outline in Outline.all {
        <button
          class="plain"
          aria-pressed={studio.design.outline == outline}
          on.click={studio.change(it => it.outline = outline)}
        >
          <svg viewBox="-6500 -6500 13000 13000" aria-hidden="true">
            <polygon points={outline.corners().map(corner => "{corner.x},{corner.y}").join(" ")}/>
          </svg>
          {outline.label}
        </button>
      }
    </div>
  </section>
}

pub view CellSizes() {
  plan = studio.design.plan

  <section>
    <h2>"Cell sizes"</h2>
    <Slider
      label="Worker"
      min="400"
      max="650"
      step="10"
      amount={plan.worker_width}
      reading={millimeters(plan.worker_width)}
      on.slide={studio.adjust(it => it.plan.worker_width = value)}
    />
    <Slider
      label="Drone"
      min="650"
      max="1000"
      step="10"
      amount={plan.drone_width}
      reading={millimeters(plan.drone_width)}
      on.slide={studio.adjust(it => it.plan.drone_width = value)}
    />
    <Slider
      label="Minimum"
      min="60"
      max="85"
      amount={plan.squeeze}
      reading={millimeters(plan.least_width())}
      on.slide={studio.adjust(it => it.plan.squeeze = value)}
    />
    <small>
      "A gap that's under the minimum gets no cell, and its neighbors stretch to close it."
    </small>
  </section>
}

fn millimeters(length: Int) -> Text { "{(F64(length) / F64(units_per_mm)).to_fixed(1)} mm" }

pub view Filling() {
  nest = studio.design.nest

  <section>
    <h2>"Filling"</h2>
    <Slider
      label="Brood"
      min="0"
      max="60"
      amount={nest.brood}
      reading="{nest.brood}%"
      on.slide={studio.adjust(it => it.nest.brood = value)}
    />
    <Slider
      label="Pollen"
      min="0"
      max="40"
      amount={nest.pollen}
      reading="{nest.pollen}%"
      on.slide={studio.adjust(it => it.nest.pollen = value)}
    />
    <Choices
      label="Honey"
      options={Honey.all}
      label_of={it => it.label}
      chosen={studio.design.honey}
      on.choose={studio.change(it => it.honey = value)}
    />
  </section>
}
