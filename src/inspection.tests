import ./samples { SetNumber, good_set, image, small_job, stack_of }

fn fault_after(damage: fn(edit List<Paper>)) -> Fault? {
  var papers = good_set(1)
  damage(edit papers)
  first_fault(small_job(), 1, papers)
}

test "each way to spoil a booklet is named" {
  expect first_fault(small_job(), 1, good_set(1)) is none
  expect fault_after((edit papers) => papers.remove(2)) == :wrong_side(image(1, 6), 4)
  expect fault_after((edit papers) => papers.swap(0, 1)) == :wrong_side(image(1, 3), 1)
  expect fault_after((edit papers) => papers.insert(2, papers[2])) == :wrong_side(image(1, 4), 6)
  expect fault_after((edit papers) => { papers[2].back = none }) == :wrong_side(none, 5)
  expect fault_after((edit papers) => { papers[3] = good_set(2)[3] }) == :wrong_side(image(2, 6), 6)
  expect fault_after((edit papers) => { papers[1].stock = :tab(2) })
    == :wrong_stock(3, :tab(2), :tab(1))
  expect fault_after((edit papers) => { papers[0].stock = :plain })
    == :wrong_stock(1, :plain, :cover)
  expect fault_after((edit papers) => { papers[2].is_creased = true }) == :creased(4)
  expect fault_after((edit papers) => papers.truncate(3)) == :ends_before(6)
  expect fault_after((edit papers) => papers.push(papers[3])) == :extra_sheets
}

test "of several faults, the one nearest the front is named" {
  expect fault_after((edit papers) => {
    papers[1].is_creased = true
    papers[2].stock = :cover
    papers.truncate(3)
  }) == :creased(3)
}

test "a stack is right only with each set once, in order" (sets: List<SetNumber>) {
  expect stack_of(sets.map(set => good_set(set))).is_right(small_job()) == (sets == [1, 2])
}

test "one bad booklet makes the stack wrong" {
  expect stack_of([good_set(1), good_set(2)]).is_right(small_job())
  expect not stack_of([good_set(1), copy good_set(2)[..3]]).is_right(small_job())
}

// For each booklet, whether it's a repeat, and its fault.
fn verdicts_in(stack: Stack) -> List<(Bool, Fault?)> {
  stack.booklets.map(booklet => (booklet.is_repeat, booklet.fault))
}

test "a set is a repeat only once a good copy has been delivered" {
  stack = stack_of([copy good_set(1)[..3], good_set(1), good_set(1)])
  expect verdicts_in(stack) == [(false, :ends_before(6)), (false, none), (true, none)]
  expect stack.rejected_sheets == 7
}

test "a further copy of a delivered set is a repeat, even if it's spoiled" {
  stack = stack_of([good_set(1), good_set(2), copy good_set(1)[..3]])
  expect verdicts_in(stack) == [(false, none), (false, none), (true, :ends_before(6))]
}

test "a stack that starts at a later set is right only with the rest of the order" (
  sets: List<SetNumber>,
) {
  stack = stack_of(sets.map(set => good_set(set)), first_set: 2)
  expect stack.is_right(small_job(first_set: 2)) == (sets == [2, 3])
}

test "a stack with just the rest of the order is right" {
  expect stack_of([good_set(2), good_set(3)], first_set: 2).is_right(small_job(first_set: 2))
}

test "a copy of a set that was taken away is a repeat" {
  stack = stack_of([good_set(1), good_set(40), good_set(41)], first_set: 41)
  expect verdicts_in(stack) == [(true, none), (true, none), (false, none)]
  expect stack.rejected_sheets == 8
}
