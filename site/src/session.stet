// The shift that's being worked, which is saved in the browser after every move.
import storage
import ./rules/moves { Logbook, read_logbook }

live store = storage.slot("shift", Logbook {}, from_text: read_logbook)

pub live setup = @store.value.setup
pub live shift = @store.value.replay() catch _ { panic("a logbook is checked before it's kept") }
