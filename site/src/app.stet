import browser
import ./paint/picture
import ./rules/comb { Comb }
import ./rules/design { Design }
import ./rules/mesh { Mesh }
import ./rules/plan { Plan, Spot, Start }
import ./rules/seams
import ./rules/stores

const first_design = Design {
  plan: Plan {
    starts: [
      Start { at: Spot(-3100, -1900), tilt: -14 },
      Start { at: Spot(3000, -2500), tilt: 8, size: :drone },
      Start { at: Spot(300, 3300), tilt: 26 },
    ],
  },
}

fn draw(canvas: HTMLCanvasElement) {
  comb = Comb(Mesh.of(seams.build(first_design.plan)[seams.rounds]), first_design.outline.corners())
  picture.paint(canvas, first_design, comb, stores.fill(comb.whole + comb.cut, first_design.nest))
}

view Page() {
  <canvas
    width="800"
    height="800"
    role="img"
    aria-label="A honeycomb"
    on.mount={draw(element)}
  ></canvas>
}
