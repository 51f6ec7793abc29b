// These tests call the real C code.

fn image(set: Count, page: Count) -> Image { Image { set, page } }

fn small_printer() -> Printer { load(Job([:cover, :divider, :body(3)], sets: 2, cuts: 3)) }

fn good_set(set: Count) -> List<Paper> {
  [
    Paper { stock: :cover, front: image(set, 1), back: image(set, 2) },
    Paper { stock: :tab(1), front: image(set, 3), back: none },
    Paper { stock: :plain, front: image(set, 4), back: image(set, 5) },
    Paper { stock: :plain, front: image(set, 6), back: none },
  ]
}

test "with no jam, every set comes out and only the spare tabs are wasted" {
  var printer = small_printer()
  expect printer.run() == :delivered(good_set(1))
  expect printer.run() == :delivered(good_set(2))
  expect printer.run() == :finished
  expect printer.meters() == Meters {
    ticks: 20,
    pulled: SheetCounts { plain: 4, covers: 2, tabs: 6 },
    wasted: SheetCounts { tabs: 4 },
  }
}

test "booklets that arrive faster than the stapler works stay apart" {
  var printer = load(Job([:body(1)], sets: 5, cuts: 5))
  for set in 1..=5 {
    expect printer.run() == :delivered([Paper { stock: :plain, front: image(set, 1), back: none }])
  }

  expect printer.run() == :finished
}
