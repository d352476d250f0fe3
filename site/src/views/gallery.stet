import icons { Icon }
import ../playback
import ../rules/design { Design }
import ../rules/examples { Example }
import ../studio

// Takes another design's comb, and keeps the person's own label and overlay.
fn adopt(other: Design) {
  studio.change(it => it = Design {
    ..it,
    plan: other.plan,
    outline: other.outline,
    nest: other.nest,
    honey: other.honey,
  })

  playback.restart()
}

pub view Gallery() {
  <section>
    <h2>"Begin with"</h2>
    <div class="gallery">
      for example in Example.all {
        <button class="small" on.click={adopt(example.design())}>{example.label}</button>
      }
      <button class="small" on.click={adopt(examples.surprise(Random.below(1_000_000)))}>
        <Icon name={icons.dices}/>"Surprise"
      </button>
    </div>
  </section>
}
