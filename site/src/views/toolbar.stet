import browser
import icons { Icon }
import widgets/toasts
import ../fitting
import ../hive
import ../paint/picture
import ../rules/design { file_name }
import ../rules/link
import ../studio

// That's 20 cm across, when it's printed at 300 dots to the inch.
const saved_pixels = 2400

action save_picture() {
  skip if running

  name = file_name(studio.design.title)
  canvas = document.create_element("canvas")
  picture.paint(canvas, F64(saved_pixels) / hive.framing.width, hive.scene)
  if await canvas.blob("image/png") is some(blob) {
    Files.download(File([blob], name, type: "image/png"))
  } else {
    toasts.show("This browser couldn't make the picture.", kind: :error)
  }
}

action copy_link() {
  skip if running

  address = "{window.location.origin}{window.location.pathname}?comb={link.encode(studio.design)}"
  if await Clipboard.write(address) {
    toasts.show("Copied a link that grows this same comb.", kind: :success)
  } else {
    toasts.show("This browser wouldn't copy the link.", kind: :error)
  }
}

pub view Toolbar() {
  <div class="row">
    <button
      class="ghost icon"
      aria-label="Undo"
      data-tip="Undo"
      data-tip-keys="Ctrl+Z"
      disabled={not studio.can_undo}
      on.click={studio.undo()}
    >
      <Icon name={icons.undo_2}/>
    </button>
    <button
      class="ghost icon"
      aria-label="Redo"
      data-tip="Redo"
      data-tip-keys="Ctrl+Shift+Z"
      disabled={not studio.can_redo}
      on.click={studio.redo()}
    >
      <Icon name={icons.redo_2}/>
    </button>
    <button class="ghost" on.click={copy_link()}><Icon name={icons.link}/>"Copy link"</button>
    <button
      class="primary"
      disabled={not hive.is_sound or not fitting.is_fitted}
      aria-busy={save_picture.running}
      on.click={save_picture()}
    >
      <Icon name={icons.download}/>"Save picture"
    </button>
  </div>
}
