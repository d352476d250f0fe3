import browser
import icons { Icon }
import widgets/toasts
import ../files/saving
import ../fitting
import ../hive
import ../rules/design { file_name }
import ../rules/link
import ../studio

action save_picture() {
  skip if running

  name = file_name(studio.design.title, "png")
  if await saving.png_of(hive.scene) is some(png) {
    Files.download(Files.from_bytes(name, "image/png", png))
  } else {
    toasts.show("This browser couldn't make the picture.", kind: :error)
  }
}

action save_sheet() {
  skip if running

  name = file_name(studio.design.title, "pdf")
  if await saving.pdf_of(hive.scene) is some(pdf) {
    Files.download(Files.from_bytes(name, "application/pdf", pdf))
  } else {
    toasts.show("This browser couldn't make the sheet.", kind: :error)
  }
}

action copy_link() {
  skip if running

  address = "{window.location.origin}{window.location.pathname}?comb={link.encode(studio.design)}"
  if await Clipboard.write(address) {
    toasts.show("Copied a link that grows this same comb.", kind: :success)
  } else {
    toasts.show("This browser wouldn't copy the link.", kind: :error)
  }
}

pub view Toolbar() {
  <div class="row">
    <button
      class="ghost icon"
      aria-label="Undo"
      data-tip="Undo"
      data-tip-keys="Ctrl+Z"
      disabled={not studio.can_undo}
      on.click={studio.undo()}
    >
      <Icon name={icons.undo_2}/>
    </button>
    <button
      class="ghost icon"
      aria-label="Redo"
      data-tip="Redo"
      data-tip-keys="Ctrl+Shift+Z"
      disabled={not studio.can_redo}
      on.click={studio.redo()}
    >
      <Icon name={icons.redo_2}/>
    </button>
    <button class="ghost" on.click={copy_link()}><Icon name={icons.link}/>"Copy link"</button>
    <button
      class="primary"
      disabled={not hive.can_save}
      aria-busy={save_picture.running}
      on.click={save_picture()}
    >
      <Icon name={icons.download}/>"Save picture"
    </button>
    <button
      disabled={not hive.can_save or fitting.product is :picture}
      aria-busy={save_sheet.running}
      on.click={save_sheet()}
    >
      <Icon name={icons.printer}/>"Save sheet"
    </button>
  </div>
}
