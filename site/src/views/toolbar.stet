import browser
import icons { Icon }
import widgets/toasts
import ../files/saving
import ../fitting
import ../hive
import ../rules/design { file_name }
import ../rules/link
import ../studio

table Download | extension: Str | media_type: Str {
  picture      | "png"          | "image/png"
  sheet        | "pdf"          | "application/pdf"
}

action save(download: Download) {
  skip if running for download

  name = file_name(studio.design.title, download.extension)
  made = match download {
    :picture => await saving.png_of(hive.scene)
    :sheet => await saving.pdf_of(hive.scene)
  }

  if made is some(bytes) {
    Files.download(Files.from_bytes(name, download.media_type, bytes))
  } else {
    toasts.show("This browser couldn't make the {download.name}.", kind: :error)
  }
}

action copy_link() {
  skip if running

  address = "{window.location.origin}{window.location.pathname}?comb={link.encode(studio.design)}"
  if await Clipboard.write(address) {
    toasts.show("Copied a link that grows this same comb.", kind: :success)
  } else {
    toasts.show("This browser wouldn't copy the link.", kind: :error)
  }
}

pub view Toolbar() {
  <div class="row">
    <button
      class="ghost icon"
      aria-label="Undo"
      data-tip="Undo"
      data-tip-keys="Ctrl+Z"
      disabled={not studio.can_undo}
      on.click={studio.undo()}
    >
      <Icon name={icons.undo_2}/>
    </button>
    <button
      class="ghost icon"
      aria-label="Redo"
      data-tip="Redo"
      data-tip-keys="Ctrl+Shift+Z"
      disabled={not studio.can_redo}
      on.click={studio.redo()}
    >
      <Icon name={icons.redo_2}/>
    </button>
    <button class="ghost" on.click={copy_link()}><Icon name={icons.link}/>"Copy link"</button>
    <button
      class="primary"
      disabled={not hive.can_save}
      aria-busy={save.running_for(:picture)}
      on.click={save(:picture)}
    >
      <Icon name={icons.download}/>"Save picture"
    </button>
    <button
      disabled={not hive.can_save or fitting.product is :picture}
      aria-busy={save.running_for(:sheet)}
      on.click={save(:sheet)}
    >
      <Icon name={icons.printer}/>"Save sheet"
    </button>
  </div>
}
