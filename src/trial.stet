// Runs a job through the C paper path, injecting incidents and restarting by one of the recoveries.

import random
import ./inspection { Stack, is_lowest_good_set }
import ./job { Count, Job }
import ./printer {
  Cause, Controller, Event, Incident, Meters, Paper, Plan, Tick, Tracked, Tracking,
}
import ./recovery

pub type Recovery = old | new

// Why the printer stopped, what that caught and what was done about it. A double feed has no Stop
// of its own if a jam finds it before the sensor does.
pub data Stop {
  cause: Cause,
  stopped_at: Tick,
  booklets_delivered: Size,  // by then, including repeats and faulty ones
  caught: Caught,
  plan: Plan?,             // This is none if the recovery carried on unaware.
  goes_back_over: Count?,  // the lowest safely delivered set that the plan would print again
}

// The sheets that a stop finds on their way to a booklet. Those half printed are also in flight.
pub data Caught { collated: Size, in_flight: Size, half_printed: Size }

// When the incident itself happened. For a double feed, that's when the pair was pulled.
pub fn Stop.happened_at(self) -> Tick { @stopped_at - @cause.ticks_unnoticed() }

pub data Trial {
  stops: List<Stop>,
  missed: List<Incident>,  // These came too late to meet any paper.
  stack: Stack,
  meters: Meters,
}

spec fn booklets_in(event: Event?) -> [List<Paper>] {
  if event is some(:delivered(papers)) { [papers] } else { [] }
}

pub fn run(job: Job, incidents: [Incident], method: Recovery) -> Trial {
  // The controller is given this job, and runs it to the end.
  claim before Controller.open(leaves, first_set, sets, cuts) {
    leaves == job.leaves
      and first_set == job.first_set
      and first_set + sets - 1 == job.sets
      and cuts == job.cuts
  }

  claim last Controller.run returned :finished

  // Every booklet that comes out is inspected, in order, against this job.
  claim result.stack.delivered == Controller.run.calls.flat_map(call => booklets_in(call.result))
  claim result.stack.is_judged_by(job)

  // Each stop is recovered from, by the recovery that was asked for.
  claim recover.calls.size == Controller.run.calls.count(call => call.result is some(:stopped(_)))
  claim before recover(_, for_job, _, chosen, _) { for_job == job and chosen == method }
  claim before recover(_, _, cause, _, _) {
    last Controller.run returned event and event == :stopped(cause)
  }

  // Its plan is held against just the booklets that have come out by then.
  claim before recover(_, _, _, _, so_far) {
    so_far.delivered == Controller.run.calls.flat_map(call => booklets_in(call.result))
      and so_far.is_judged_by(job)
  }

  // No stop is lost or altered, so nor is its mark.
  claim result.stops == recover.calls.filter_map(call => call.result)

  claim never uses Controller.restart except [recover]

  var machine = printer.load(job), schedule = Schedule(incidents)
  var stack = Stack(job), stops = List<Stop>()
  loop {
    event = machine.run(schedule.next_incidents())
    if event.used_up() is some(cause) { schedule.remove_next(cause) }
    match event {
      :delivered(papers) => stack.add(job, papers)
      :doubled => {}  // No recovery may know of it yet.
      :stopped(cause) => stops.push(recover(edit machine, job, cause, method, stack))
      :finished => break
    }
  }

  Trial { stops, missed: schedule.remaining(), stack, meters: machine.meters() }
}

fn recover(
  edit machine: printer.Printer,
  job: Job,
  cause: Cause,
  method: Recovery,
  stack: Stack,
) -> Stop {
  // The controller restarts once, from the plan that's reported, which is the chosen recovery's.
  claim if result.plan is some(made) {
    Controller.restart.calls.map(call => call.args.plan) == [made]
  } else {
    Controller.restart never called
  }

  claim if method is :old and result.plan is some(made) { last Controller.old_plan returned made }
  claim if method is :new {
    last Controller.tracking returned seen and result.plan == recovery.plan(job, seen)
  }

  // To the old recovery, the sensor's stop is a jam at the exit.
  claim before Controller.old_plan(_, jammed_at) {
    cause == :jam(jammed_at) or (cause is :double and jammed_at is :exit)
  }

  // All that goes unanswered is a reload, by the old recovery.
  claim (result.plan is none) == (method is :old and cause is :reload)

  // A plan is marked exactly when it resumes in or before a set that has a good copy in the stack.
  claim if result.plan is some(made) and job.leaves.size > 0 {
    is_lowest_good_set(
      result.goes_back_over,
      job.first_set + made.resume_at / job.leaves.size,
      stack.booklets,
    )
  } else {
    result.goes_back_over is none
  }

  tracking = machine.tracking()
  plan = choose_plan(edit machine, job, cause, method, tracking)
  if plan is some(made) { machine.restart(made) }

  Stop {
    cause,
    stopped_at: machine.meters().ticks,
    booklets_delivered: stack.booklets.size,
    caught: count_caught(job, tracking),
    plan,
    goes_back_over: set_gone_back_over(job, plan, stack),
  }
}

fn choose_plan(
  edit machine: printer.Printer,
  job: Job,
  cause: Cause,
  method: Recovery,
  tracking: Tracking,
) -> Plan? {
  match (method, cause) {
    (:old, :double) => machine.old_plan(:exit)
    (:old, :jam(place)) => machine.old_plan(place)
    (:old, :reload) => none
    (:new, _) => recovery.plan(job, tracking)
  }
}

fn set_gone_back_over(job: Job, plan: Plan?, stack: Stack) -> Count? {
  made = try plan
  stack.lowest_good_set(from: job.set_of(made.resume_at))
}

fn count_caught(job: Job, tracking: Tracking) -> Caught {
  Caught {
    collated: tracking.partial_set.size,
    in_flight: tracking.in_flight.size,
    half_printed: tracking.in_flight.count(sheet => is_half_printed(job, sheet)),
  }
}

fn is_half_printed(job: Job, sheet: Tracked) -> Bool {
  leaf = job.leaf_of(sheet.serial)
  leaf.back is not none and sheet.paper.front is not none and sheet.paper.back is none
}

// Every sheet that was pulled and isn't in a good booklet.
pub fn Trial.wasted_sheets(self) -> Int {
  wasted = @meters.wasted
  wasted.plain + wasted.covers + wasted.tabs + @stack.rejected_sheets
}

// Scatters jams over the time that the job takes when nothing jams.
pub fn random_jams(job: Job, count: Size, seed: Int) -> List<Incident> {
  if count == 0 { return [] }  // This saves a run of the whole job.
  ticks = run(job, [], :new).meters.ticks
  var rng = random.new(seed)
  List.filled_by(count, _ => Incident {
    cause: printer.jam_causes[rng.below(printer.jam_causes.size)],
    tick: rng.between(1, ticks),
  })
}

// The incidents that are still to come. Each cause has its own list, with the earliest last, so one
// that's waiting for paper doesn't hold up another cause's.
type Schedule { by_cause: List<List<Incident>> }

fn Schedule.new(incidents: [Incident]) -> Schedule {
  latest_first = incidents.sorted_by(incident => -incident.tick)
  Schedule {
    by_cause: printer.causes.map(cause => latest_first.filter(incident => incident.cause == cause)),
  }
}

fn Schedule.next_incidents(self) -> List<Incident> {
  @by_cause.filter_map(waiting => waiting.last())
}

fn Schedule.remove_next(edit self, cause: Cause) {
  edit waiting = @by_cause.first_where(list => list.last()?.cause == cause)
    else panic("the path only goes wrong as it's asked to")
  _ = waiting.pop()
}

fn Schedule.remaining(self) -> List<Incident> {
  @by_cause.flat_map(waiting => waiting).sorted_by(incident => incident.tick)
}
