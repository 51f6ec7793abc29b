// unjam compare PART... [--sets N] [--first-set N] [--cuts N] [--jam PLACE@TICK]...
//                       [--random N] [--seed N] [--double TICK]... [--reload TICK]...
// unjam sweep PART... [--sets N] [--first-set N] [--cuts N] [--trays]
//
// The comments on Options and on the types in it are the text of --help.
import cli
import ./job { Count, Job, Part }
import ./printer { Incident, Jam, Tick }

// Jams a simulated printer, and compares its old C recovery with the new one.
// A booklet's parts are listed in order. Each is `cover`, `tab` or a number of body pages.
pub data Options {
  sets: Count = 3,       // how many booklets the whole order has
  first_set: Count = 1,  // carry on the order from this set, which is at most --sets
  cuts: Count = 5,       // tab positions in each bank of tab stock
  command: Command,
} where first_set <= sets, "--first-set is above --sets"

pub type Command =
  // print the job once with each recovery, and show both stacks
  | compare(parts: Parts, CompareOptions)
  // try every single jam, and count wrong stacks and added waste
  | sweep(parts: Parts, SweepOptions)

pub type Parts = List<Part> where it.size > 0

pub data CompareOptions {
  // jam the feeder, aligner, front, inverter, back, exit, bridge, collator or stapler
  jams: List<Jam>,
  doubles: List<TickOption>,  // make the next sheet that's pulled drag a second one along
  reloads: List<TickOption>,  // reload the tab tray, and throw away its part-used bank
  random: Size = 0,           // add this many jams at random
  seed: Int = 1,              // the same seed gives the same random jams
}

pub data SweepOptions {
  trays: Bool,  // also try every single double feed and reload
}

pub Options is cli.Cli { command as "COMMAND" }
pub SweepOptions is cli.Cli { trays as "--trays" }

pub CompareOptions is cli.Cli {
  jams as "--jam PLACE@TICK", doubles as "--double TICK", reloads as "--reload TICK"
}

// This is read as a jam's tick is. An Int option would also accept a sign.
pub data TickOption { tick: Tick }

pub TickOption is Shown {
  fn text(self) -> Text { "{@tick}" }
}

pub TickOption is FromText {
  misfit = "has to be a tick, such as 12"

  fn read(text: Str) -> TickOption? { TickOption { tick: try printer.read_tick(text) } }
}

pub fn Options.job(self, parts: [Part]) -> Job { Job(parts, @sets, @cuts, @first_set) }

pub spec fn Options.asks_for(self, job: Job) -> Bool {
  job.first_set == @first_set and job.sets == @sets and job.cuts == @cuts
}

pub spec fn CompareOptions.along_with(self, drawn: [Jam]) -> [Incident] {
  (@jams + drawn).map(jam => Incident { cause: :jam(jam.place), tick: jam.tick })
    + @doubles.map(at => Incident { cause: :double, tick: at.tick })
    + @reloads.map(at => Incident { cause: :reload, tick: at.tick })
}
