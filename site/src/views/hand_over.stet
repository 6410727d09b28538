// Shows the board as a sheet, to pass on to the next controller.
import icons { Icon }
import extra/code_view
import widgets/dialog
import widgets/toasts
import ../commands
import ../rules/handing_over
import ../session
import ./log

pub view HandOver() {
  live sheet = handing_over.text(session.shift)

  action copy_sheet() {
    skip if running

    if await Clipboard.write(@sheet) {
      toasts.show("The sheet has been copied.")
    } else {
      toasts.show("This browser wouldn't copy it. Download it instead.", kind: :error)
    }
  }

  <dialog.Dialog class="hand-over" aria-labelledby="hand-over" on.close={commands.close_dialog()}>
    <h2 id="hand-over" tabindex="-1" autofocus>"Hand over"</h2>
    <p>
      "The next controller starts this sheet under "<b>"Our own cars"</b>
      ", with {session.setup.lanes} lanes of {session.setup.places} places and the same limits. "
      "This takt is their takt 1."
    </p>
    <div class="row">
      <button type="button" class="primary" on.click={copy_sheet()}>
        <Icon name={icons.clipboard_copy}/>"Copy sheet"
      </button>
      <button type="button" on.click={download(@sheet, "handover.csv")}>
        <Icon name={icons.download}/>"Download sheet"
      </button>
    </div>
    <div class="rows">
      <code_view.Lines title="Handover sheet" text={@sheet} line_numbers={false}/>
    </div>
    <footer>
      <button type="button" on.click={download(log.as_text(), "releases.csv")}>
        <Icon name={icons.download}/>"Download releases"
      </button>
      <button type="button" on.click={commands.close_dialog()}>"Close"</button>
    </footer>
  </dialog.Dialog>
}

fn download(text: Str, name: Str) {
  Files.download(Files.from_bytes(name, "text/csv", text.bytes))
}
