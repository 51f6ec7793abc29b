// The small job has four sheets to a set, of which the second is a divider, on 3-cut tabs.

import ./samples { good_set, small_job }

fn sheets(serials: [Int]) -> List<Tracked> {
  serials.map(serial => Tracked { serial, paper: good_set(serial / 4 + 1)[serial % 4] })
}

fn holding(partial_set: [Int], in_flight: [Int], tabs_pulled: Size) -> Tracking {
  Tracking {
    sets_delivered: 0,
    is_stapling: false,
    partial_set: sheets(partial_set),
    in_flight: sheets(in_flight),
    tabs_pulled,
  }
}

test "sheets ahead of the gap are kept, and a lost divider costs the rest of its bank" {
  expect plan(small_job(), holding([], [0, 2, 3], tabs_pulled: 1))
    == Plan { discards_partial_set: false, kept_in_flight: 1, resume_at: 1, tabs_to_skip: 2 }
}

test "nothing is reprinted if only a spare tab was lost" {
  expect plan(small_job(), holding([], [0, 1, 2, 3, 4], tabs_pulled: 2))
    == Plan { discards_partial_set: false, kept_in_flight: 5, resume_at: 5, tabs_to_skip: 1 }
}

test "a partial set is discarded only for a creased sheet, a wrong tab or a gap" {
  var tracking = holding([0, 1, 2], [3], tabs_pulled: 1)
  expect plan(small_job(), tracking)
    == Plan { discards_partial_set: false, kept_in_flight: 1, resume_at: 4, tabs_to_skip: 2 }

  match each(0..3) {
    0 => tracking.partial_set[2].paper.is_creased = true
    1 => tracking.partial_set[1].paper.stock = :tab(2)
    else => tracking.partial_set.remove(1)
  }

  expect plan(small_job(), tracking)
    == Plan { discards_partial_set: true, kept_in_flight: 0, resume_at: 0, tabs_to_skip: 2 }
}

test "the start of the next set is kept only if the set before it is safe" {
  lost = holding([4], [5], tabs_pulled: 4)
  expect plan(small_job(), lost)
    == Plan { discards_partial_set: true, kept_in_flight: 0, resume_at: 0, tabs_to_skip: 2 }

  safe = each(Tracking { ..lost, is_stapling: true }, Tracking { ..lost, sets_delivered: 1 })
  expect plan(small_job(), safe)
    == Plan { discards_partial_set: false, kept_in_flight: 1, resume_at: 6, tabs_to_skip: 2 }
}
