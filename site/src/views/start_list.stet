import icons { Icon }
import ../hive
import ../rules/plan { CellSize, Start, most_starts }
import ../rules/polygon
import ../rules/starts
import ../studio
import ./controls { Slider }

fn add_start() {
  at = starts.roomiest_spot(studio.design.plan.starts, studio.design.outline)
  studio.change(it => starts.add(edit it.plan, at))
}

pub view StartList() {
  count = studio.design.plan.starts.size

  <section>
    <div class="row">
      <h2>"Starts and tilts"</h2>
      <button class="small end" disabled={count == most_starts} on.click={add_start()}>
        <Icon name={icons.plus}/>"Add a start"
      </button>
    </div>
    <ol class="starts" tabindex="-1">
      for index, start in studio.design.plan.starts key index {
        <StartRow index={index} start={start} is_only={count == 1}/>
      }
    </ol>
  </section>
}

view StartRow(index: Size, start: Start, is_only: Bool) {
  <li>
    <span class="start-number">"{index + 1}"</span>
    <Slider
      label="Tilt of start {index + 1}"
      shows_label={false}
      min="-30"
      max="30"
      amount={start.tilt}
      reading="{start.tilt}°"
      on.slide={studio.adjust(it => it.plan.starts[index].tilt = value)}
    />
    <select
      aria-label="Cells of start {index + 1}"
      value={start.size}
      on.change={studio.change(it => it.plan.starts[index].size = value)}
    >
      for size in CellSize.all {
        <option value={size.name}>{size.label}</option>
      }
    </select>
    <button
      class="ghost icon small"
      aria-label="Remove start {index + 1}"
      disabled={is_only}
      on.click={studio.change(it => starts.remove(edit it.plan, index))}
    >
      <Icon name={icons.x}/>
    </button>
    if hive.is_crowded_out(index) {
      <small class="warning">
        "Start {index + 1} has no room for a cell. Move it away from the others."
      </small>
    } else if polygon.is_outside(hive.comb.outline, start.at.point()) {
      <small>
        "Start {index + 1} is outside the outline. Its patch shows only where it grows in."
      </small>
    }
  </li>
}
