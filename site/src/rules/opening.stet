// The board that a shift begins with, whether its cars are made up or our own.
import ./orders
import ./setup { Setup }
import ./sheet
import ./shift { Shift }

pub fn begin_shift(setup: Setup) -> Shift {
  claim result.limits == setup.limits and result.lanes.size == setup.lanes
  claim every lane in result.lanes { lane.places == setup.places }
  claim result.releases.is_empty()
  claim if setup.sheet is some(rows) {
    result == sheet.begin_shift(rows, setup.lanes, setup.places, setup.limits)
  }

  rows = setup.sheet else return orders.begin_shift(setup)
  sheet.begin_shift(rows, setup.lanes, setup.places, setup.limits)
}

pub fn begin_without_buffer(setup: Setup) -> Shift {
  rows = setup.sheet else return orders.begin_without_buffer(setup)
  sheet.begin_without_buffer(rows, setup.limits)
}
