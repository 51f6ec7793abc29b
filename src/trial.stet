// Runs a job through the C paper path, injecting jams and restarting by one of the recoveries.

import random
import ./inspection { Stack }
import ./job { Job }
import ./printer { Controller, Event, Jam, Meters, Paper, Place, Plan, Tick, Tracked }
import ./recovery

pub type Recovery = old | new

// A jam that happened, what it caught and what was done about it.
pub data Stop {
  jam: Jam,
  sets_delivered: Size,
  collated: Size,
  in_flight: Size,
  half_printed: Size,
  plan: Plan,
}

pub data Trial {
  stops: List<Stop>,
  missed: List<Jam>,  // These came too late to meet any paper.
  stack: Stack,
  meters: Meters,
}

spec fn booklets_in(event: Event?) -> [List<Paper>] {
  if event is some(:delivered(papers)) { [papers] } else { [] }
}

pub fn run(job: Job, jams: [Jam], method: Recovery) -> Trial {
  // The controller is given this job, and runs it to the end.
  claim before Controller.open(leaves, sets, cuts) {
    leaves == job.leaves and sets == job.sets and cuts == job.cuts
  }

  claim last Controller.run returned :finished

  // Every booklet that comes out is inspected, in order, against this job.
  claim result.stack.delivered == Controller.run.calls.flat_map(call => booklets_in(call.result))
  claim result.stack.leaves == job.leaves

  // Each jam is recovered from, by the recovery that was asked for.
  claim recover.calls.size == Controller.run.calls.count(call => call.result is some(:jammed(_)))
  claim before recover(_, for_job, _, chosen) { for_job == job and chosen == method }
  claim never uses Controller.restart except [recover]

  var machine = printer.load(job), schedule = Schedule(jams)
  var stack = Stack(job), stops = List<Stop>()
  loop {
    match machine.run(schedule.next_jams()) {
      :delivered(papers) => stack.add(job, papers)
      :jammed(place) => {
        schedule.remove_next(place)
        stops.push(recover(edit machine, job, place, method))
      }
      :finished => break
    }
  }

  Trial { stops, missed: schedule.remaining(), stack, meters: machine.meters() }
}

fn recover(edit machine: printer.Printer, job: Job, place: Place, method: Recovery) -> Stop {
  // The controller restarts once, from the plan that's reported, which is the chosen recovery's.
  claim Controller.restart.calls.map(call => call.args.plan) == [result.plan]
  claim if method is :old { last Controller.old_plan returned result.plan }
  claim if method is :new {
    last Controller.tracking returned seen and result.plan == recovery.plan(job, seen)
  }

  tracking = machine.tracking()
  plan = match method {
    :old => machine.old_plan(place)
    :new => recovery.plan(job, tracking)
  }

  machine.restart(plan)

  Stop {
    jam: Jam { place, tick: machine.meters().ticks },
    sets_delivered: tracking.sets_delivered,
    collated: tracking.partial_set.size,
    in_flight: tracking.in_flight.size,
    half_printed: tracking.in_flight.count(sheet => is_half_printed(job, sheet)),
    plan,
  }
}

fn is_half_printed(job: Job, sheet: Tracked) -> Bool {
  leaf = job.leaves[sheet.serial % job.leaves.size]
  leaf.back is not none and sheet.paper.front is not none and sheet.paper.back is none
}

// Every sheet that was pulled and isn't in a good booklet.
pub fn Trial.wasted_sheets(self) -> Int {
  wasted = @meters.wasted
  wasted.plain + wasted.covers + wasted.tabs + @stack.rejected_sheets
}

// Scatters jams over the time that the job takes when nothing jams.
pub fn random_jams(job: Job, count: Size, seed: Int) -> List<Jam> {
  if count == 0 { return [] }  // This saves a run of the whole job.
  ticks = run(job, [], :new).meters.ticks
  var rng = random.new(seed)
  List.filled_by(count, _ => Jam {
    place: Place.all[rng.below(Place.all.size)],
    tick: rng.between(1, ticks),
  })
}

// The jams that are still to come. Each place has its own list, with the earliest jam last, so one
// that's waiting for paper doesn't hold up another place's.
type Schedule { by_place: List<List<Jam>> }

fn Schedule.new(jams: [Jam]) -> Schedule {
  latest_first = jams.sorted_by(jam => -jam.tick)
  Schedule { by_place: Place.all.map(place => latest_first.filter(jam => jam.place == place)) }
}

fn Schedule.next_jams(self) -> List<Jam> { @by_place.filter_map(jams => jams.last()) }

fn Schedule.remove_next(edit self, place: Place) {
  _ = @by_place[Int(place)].pop() else panic("the path only jams where it's asked to")
}

fn Schedule.remaining(self) -> List<Jam> {
  @by_place.flat_map(jams => jams).sorted_by(jam => jam.tick)
}
