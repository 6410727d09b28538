// The words in a sheet's cells, which a handover writes and the reader accepts in any case.
import ./cars { Option }
import ./lanes { letter }
import ./sheet { Lack, Place }

pub const open_hold = "open"

// This goes between a car's options.
pub const plus = "+"

pub fn of_place(place: Place) -> Text {
  match place {
    :sent => "sent"
    :lane(lane) => letter(lane)
    :paint => "paint"
  }
}

pub fn of_option(option: Option) -> Text { option.label.lower_ascii() }

pub fn of_hold(lack: Lack) -> Text {
  if lack.until is some(end) { "{end}" } else { open_hold }
}
