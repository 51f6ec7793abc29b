// The older C controller in legacy/. printer.c answers the port.

import ./job { Count, Job, Leaf, Stock }

// What's printed on one side of a sheet. Sets are numbered from 1.
pub data Image { set: Count, page: Count }

// A sheet as someone holding it would see it.
pub data Paper { stock: Stock, front: Image?, back: Image?, is_creased: Bool = false }

pub data SheetCounts { plain: Size = 0, covers: Size = 0, tabs: Size = 0 }
pub data Meters { ticks: Size, pulled: SheetCounts, wasted: SheetCounts }

pub type Event = delivered(List<Paper>) | finished

pub foreign type Printer

pub port Controller {
  Printer.open(leaves: [Leaf], sets: Count, cuts: Count) -> Printer
    require 1 <= leaves.size <= 2_147_483_647

  // Steps the paper path until something happens.
  Printer.run(edit self) -> Event

  Printer.meters(self) readonly -> Meters
}

pub fn load(job: Job) -> Printer { Printer.open(job.leaves, job.sets, job.cuts) }
