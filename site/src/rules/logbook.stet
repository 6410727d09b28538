// All that's saved of a shift. The board is rebuilt by making the moves again, so even storage that
// was edited by hand can't break a rule.
import json { Json }
import ./moves { Move, asked, sent }
import ./opening
import ./setup { Setup }
import ./shift { Shift }

pub data Logbook { setup: Setup = Setup {}, moves: List<Move> = [] }

pub Logbook is Json

pub fn Logbook.replay(self) -> Shift {
  // Every breach on the board was named by a move in the logbook.
  claim if succeeds {
    sent(result) == asked(@moves) and result.limits == @setup.limits
  }

  // No move is left out, so a hold that was placed isn't forgotten.
  claim if succeeds {
    Move.make.calls.size == @moves.size and every move in @moves { Move.make(move) returned _ }
  }

  // A finished shift has sent just the cars that it began with, each as often as it was there.
  claim if succeeds and result.is_over() {
    every number: Int {
      result.releases.count(it => it.car.number == number)
        == opening.begin_shift(@setup).copies_of(number)
    }
  }

  var shift = opening.begin_shift(@setup)
  for move in @moves { move.make(edit shift) }
  shift
}

// Returns none if the text isn't a logbook, or has a move that the rules refuse.
pub fn read_logbook(text: Str) -> Logbook? {
  logbook = try json.try_decode<Logbook>(text)
  _ = logbook.replay() catch _ { return none }
  logbook
}
