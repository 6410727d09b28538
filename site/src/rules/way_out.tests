import ./samples { board, varied_board }

test "a car can't get through ahead of one that's still in paint" {
  for ready in [1, 2] {
    shift = board(["s", ""], line: "s", coming: "s@{ready} -", places: 2)
    expect exists(shift) == (ready == 1)
  }
}

// A claim says nothing about a call that panics.
test "the proofs' moves can really be made" (seed: Int, parkings: List<u8>, released: u8) {
  shift = varied_board(seed)
  expect each_is_real(shift)
  expect none_is_missed(shift, parkings.map(lane => Size(lane % 6)), released % 6)
}
