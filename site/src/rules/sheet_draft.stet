// A sheet as it stands in the New shift form, until it's started.
import ./records { Fault }
import ./sheet_reader

pub type SheetDraft {
  // The cars that the last shift sent, as they were filled in. The next one's spacing counts them.
  filled: Text,
  pub text: Text,
  // Whether the latest file has sent rows of its own, which took the place of those.
  pub readonly is_filled_replaced: Bool = false,
  pub readonly faults: List<Fault> = [],
}

pub fn SheetDraft.new(filled: Str) -> SheetDraft { SheetDraft { filled, text: filled } }

// Puts a file beneath the sent rows that were filled in, unless it has sent rows of its own.
pub fn SheetDraft.open(edit self, file: Str) {
  claim @text == if @is_filled_replaced { file } else { @filled + file }
  claim @filled == old @filled

  pasted = @filled + file
  @is_filled_replaced = 0 < sheet_reader.sent_rows(@filled) < sheet_reader.sent_rows(pasted)
  @text = if @is_filled_replaced { file } else { pasted }
  @faults = []
}

// The text stays as it was, so that nothing typed is lost.
pub fn SheetDraft.refuse_file(edit self) {
  reason = "That file isn't UTF-8 text. Save it as CSV UTF-8, or paste its cells here."
  @faults = [Fault { line: none, reason }]
}

pub fn SheetDraft.refuse(edit self, take faults: List<Fault>) { @faults = faults }
