// Dragging the arriving car to a lane.
import page
import extra/sortable/dragging
import ../rules/lanes { letter }
import ../session
import ./car { CarWithOptions }

// The number of the car that's being dragged.
var picked_up: Int? = none
var lane_under_pointer: Size? = none

live drag = dragging.drag<Int>(
  on.lift: (@picked_up, @lane_under_pointer) = (value, find_lane()),
  on.follow: @lane_under_pointer = find_lane(),
  on.drop: put_down(),
  on.cancel: let_go(),
)

// If that car is parked some other way during the drag, the next one mustn't be dropped in its
// place.
pub live is_carrying = @picked_up is some(number) and session.shift.arriving()?.number == number
pub live target: Size? = if @is_carrying { @lane_under_pointer } else { none }

pub fn pick_up(number: Int, handle: EventHandle) { @drag.begin(number, handle, on_handle: true) }

fn find_lane() -> Size? {
  (x, y) = (@drag.pointer.x, @drag.pointer.y)
  for lane in 0..session.shift.lanes.size {
    box = page.rect("#lane-{letter(lane)}") else continue
    if box.x <= x < box.x + box.width and box.y <= y < box.y + box.height { return lane }
  }

  none
}

fn put_down() {
  if @is_carrying and find_lane() is some(lane) { session.park(lane) }
  let_go()
}

pub fn let_go() {
  @drag.stop()
  (@picked_up, @lane_under_pointer) = (none, none)
}

pub view CarriedCar() {
  if @is_carrying and session.shift.arriving() is some(car) {
    <div
      class="carried"
      aria-hidden="true"
      style.left="{@drag.pointer.x}px"
      style.top="{@drag.pointer.y}px"
    >
      <CarWithOptions car={car}/>
    </div>
  }
}
