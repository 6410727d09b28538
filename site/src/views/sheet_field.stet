// Where a sheet of our own cars is pasted or opened, with the list of its faults.
import icons { Icon }
import uploads
import extra/code_view
import ../rules/records { Fault }

const example = "car,place,options,due\n501,sent,sunroof,\n611,A,tow bar+leather,3\n701,paint,,6"

// `on.open` gets a file's text, or none if it isn't text.
pub view SheetField(
  edit text: Text,
  faults: List<Fault>,
  is_filled_replaced: Bool,
  on.open: Text?,
) {
  action open(file: File) {
    restart if running

    contents = await Files.read_text(file)
    await on.open(contents)
  }

  <div class="sheet-field">
    <header>
      <p>
        "Paste a sheet with the columns "<b>"car, place, options"</b>" and "<b>"due"</b>
        ". It can also have ready, held, part and color."
      </p>
      <uploads.FileButton
        accept=".csv,.tsv,.txt"
        multiple={false}
        on.files={for file in value { open(file) }}
      >
        <Icon name={icons.folder_open}/>"Open a file"
      </uploads.FileButton>
    </header>
    if is_filled_replaced {
      <p class="replaced" role="alert">
        "The file's sent cars replace those that were filled in from the last shift."
      </p>
    }
    // Escape is the keyboard's way out of the field, so here it mustn't close the dialog.
    <div class="editor" on.keydown.escape={event.prevent_default()}>
      <code_view.CodeField
        aria-label="Sheet"
        aria-describedby="way-out-of-sheet"
        indent={"\t"}
        placeholder={example}
        value={edit @text}
      />
      <p id="way-out-of-sheet">"Tab types a tab here. To move on, press Escape and then Tab."</p>
    </div>
    if not faults.is_empty() {
      <ul id="faults" class="bare faults" role="alert" aria-label="Faults" tabindex="0">
        for at, fault in faults key at {
          <li>
            if fault.line is some(line) { <b>"Line {line}: "</b> } {fault.reason}
          </li>
        }
      </ul>
    }
  </div>
}
