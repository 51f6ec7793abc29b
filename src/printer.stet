// The older C controller in legacy/. printer.c answers the port.

import ./job { Count, Job, Leaf, Stock }

// What's printed on one side of a sheet. Sets are numbered from 1.
pub data Image { set: Count, page: Count }

// A sheet as someone holding it would see it.
pub data Paper { stock: Stock, front: Image?, back: Image?, is_creased: Bool = false }

pub data SheetCounts { plain: Size = 0, covers: Size = 0, tabs: Size = 0 }
pub data Meters { ticks: Size, pulled: SheetCounts, wasted: SheetCounts }

// The places where paper can jam, in the order that it passes them, as in legacy/path.h.
pub type Place = feeder | aligner | front | inverter | back | exit | bridge | collator | stapler

// What can go wrong.
pub type Cause =
  | double      // makes the sheet that's being pulled drag the next one along
  | jam(Place)  // jams the paper that's at this place
  | reload      // throws away the rest of the tab tray's part-used bank

pub const jam_causes: List<Cause> = Place.all.map(place => Cause.jam(place))

// Every cause, in the order that they happen within a tick.
pub const causes: List<Cause> = [Cause.double] + jam_causes + [Cause.reload]

pub Cause is Shown {
  fn text(self) -> Text {
    match self {
      :double => "double"
      :jam(place) => place.name
      :reload => "reload"
    }
  }
}

// How long the printer runs on before it knows. A pair has to get from the feeder to the exit's
// sensor, one place at each tick.
pub fn Cause.ticks_unnoticed(self) -> Int {
  match self {
    :double => Int(Place.exit) - Int(Place.feeder)
    :jam(_) | :reload => 0
  }
}

// It's due at this tick, and happens at its first chance from then on.
pub data Incident { cause: Cause, tick: Tick }
pub type Tick = Int where it >= 0

pub Incident is Shown {
  fn text(self) -> Text { "{@cause}@{@tick}" }
}

// A sheet that's bound for a booklet. Serials count the run's sheets from 0, through all its sets.
pub data Tracked { serial: Int, paper: Paper }

// The controller's sheet tracking. It leaves out what's already bound for the purge tray. Its tab
// positions and its count of tabs allow for a double feed's second sheet only once that's found.
pub data Tracking {
  sets_delivered: Size,  // by this run
  is_stapling: Bool,
  partial_set: List<Tracked>,  // in the collator, with the first sheet first
  in_flight: List<Tracked>,    // from the bridge back to the feeder
  tabs_pulled: Size,           // since the tray was last loaded
}

// What a recovery decides.
pub data Plan {
  discards_partial_set: Bool,
  kept_in_flight: Size,  // These leading sheets go on, and those behind them are purged.
  resume_at: Int,        // the serial of the next sheet to feed
  tabs_to_skip: Size,    // purged just before the next divider, or else when the job ends
}

pub type Event =
  | delivered(List<Paper>)
  | doubled         // A double feed has been injected. The printer doesn't know, and runs on.
  | stopped(Cause)  // For a double feed, this is when the exit's sensor finds it.
  | finished

// The cause of the incident that this event has used up, if there is one. A double feed is used up
// at its pull, or it would double the next sheet too. So the sensor's later stop uses up nothing.
pub fn Event.used_up(self) -> Cause? {
  match self {
    :doubled => :double
    :stopped(:double) | :delivered(_) | :finished => none
    :stopped(cause) => cause
  }
}

pub foreign type Printer

pub port Controller {
  // Begins a run of this many sets, which are numbered from `first_set`.
  Printer.open(leaves: [Leaf], first_set: Count, sets: Count, cuts: Count) -> Printer
    require 1 <= leaves.size <= 2_147_483_647, first_set + sets - 1 <= 2_147_483_647

  // Steps the paper path until something happens. Of two incidents that are due, the first happens,
  // so list them in the order of `causes`.
  Printer.run(edit self, incidents: [Incident]) -> Event

  // Asks the controller's own recovery what to do.
  Printer.old_plan(edit self, jammed_at: Place) -> Plan

  Printer.restart(edit self, plan: Plan)
    require plan.resume_at >= 0, plan.tabs_to_skip <= 2_147_483_647

  Printer.tracking(self) readonly -> Tracking
  Printer.meters(self) readonly -> Meters
}

pub fn load(job: Job) -> Printer {
  Printer.open(job.leaves, job.first_set, job.sets_to_print(), job.cuts)
}
