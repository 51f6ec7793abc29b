test "each part starts a new sheet, and an odd page leaves a blank back" {
  job = Job([:cover, :divider, :body(3), :divider, :cover], sets: 1, cuts: 5)
  expect job.pages == 9 and job.dividers == 2
  expect job.leaves == [
    Leaf { stock: :cover, front: 1, back: 2 },
    Leaf { stock: :tab(1), front: 3, back: none },
    Leaf { stock: :plain, front: 4, back: 5 },
    Leaf { stock: :plain, front: 6, back: none },
    Leaf { stock: :tab(2), front: 7, back: none },
    Leaf { stock: :cover, front: 8, back: 9 },
  ]
}

test "dividers go on into a second bank of tabs" {
  job = Job([:divider, :divider, :divider], sets: 1, cuts: 2)
  expect job.leaves.map(leaf => leaf.stock) == [:tab(1), :tab(2), :tab(1)]
}

test "a booklet whose page numbers don't fit the controller is refused" {
  expect Job([:body(2_147_483_647), :divider], sets: 1, cuts: 5) fails TooManyPages {}
}

test "two bodies never share a sheet" {
  job = Job([:body(1), :body(2)], sets: 1, cuts: 5)
  expect job.leaves.map(leaf => (leaf.front, leaf.back)) == [(1, none), (2, 3)]
}

test "a part is read as it's written" (part: Part) { expect Part.read("{part}") == part }
