import ./samples { car, cars, varied_board }
import ./shift { Handover }

test "a car can't get through ahead of one that's still in paint" {
  for ready in [1, 2] {
    coming: List<Car> = [Car { ..car(91, "s"), ready }, car(92)]
    handover = Handover {
      limits: samples.limits,
      places: 2,
      lanes: [cars("s", first: 11), []],
      coming,
      line: cars("s"),
    }

    expect exists(Shift(handover)) == (ready == 1)
  }
}

// A claim says nothing about a call that panics.
test "the proofs' moves can really be made" (seed: Int, parkings: List<u8>, released: u8) {
  shift = varied_board(seed)
  expect each_is_real(shift)
  expect none_is_missed(shift, parkings.map(lane => Size(lane % 6)), released % 6)
}
