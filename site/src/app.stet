import site
import widgets/shortcuts { Command }
import widgets/toasts { ToastList }
import widgets/tooltips { Tooltips }
import ./bees { Bees, RealBees }
import ./input/clicking
import ./input/dragging
import ./studio
import ./views/easel { Easel }
import ./views/gallery { Gallery }
import ./views/label_panel { LabelPanel }
import ./views/odd_cells { OddCells }
import ./views/player { Player }
import ./views/printing { Printing }
import ./views/settings { CellSizes, Filling, Outlines }
import ./views/start_list { StartList }
import ./views/toolbar { Toolbar }

const config = site.Config { base: "./", wasm: ["site/src/rules/builder"] }

with Bees = RealBees {}

type Shortcut = undo | redo | cancel_drag

const commands = [
  Command { id: Shortcut.undo, label: "Undo", keys: "mod+z" },
  Command { id: Shortcut.redo, label: "Redo", keys: "mod+shift+z" },
  Command { id: Shortcut.cancel_drag, label: "Cancel the drag", keys: "escape" },
]

var listener = shortcuts.Listener()

fn run_shortcut(key: KeyEvent) {
  shortcut = @listener.press(key, commands) else return

  // A drag belongs to the design that it began in.
  if shortcut != :cancel_drag { dragging.let_go() }
  match shortcut {
    :undo => studio.undo()
    :redo => studio.redo()
    :cancel_drag => dragging.cancel()
  }
}

view Page() {
  var shows_pins = true

  <main class="workshop dark" on.keydown={run_shortcut(event)}>
    <header>
      <hgroup>
        <h1>"Where the Combs Meet"</h1>
        <p>"Bees start a comb in several places. Where the patches join, hexagons won't do."</p>
      </hgroup>
      <Toolbar/>
    </header>
    <div class="stage">
      // A label can shrink away from the pointer as it's pressed, so the space around it takes the
      // click. The keyboard's way to do the same is the button "Add a start".
      <div class="picture-space" role="presentation" on.click={clicking.add_start(event)}>
        <Easel shows_pins={@shows_pins}/>
      </div>
      <Player shows_pins={edit @shows_pins}/>
    </div>
    <div class="panel building">
      <Gallery/>
      <Outlines/>
      <StartList/>
      <CellSizes/>
    </div>
    <div class="panel finishing">
      <OddCells/>
      <Filling/>
      <LabelPanel/>
      <Printing/>
    </div>
    <Tooltips/>
    <ToastList/>
  </main>
}
