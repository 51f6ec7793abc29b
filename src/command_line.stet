// unjam compare PART... [--sets N] [--first-set N] [--cuts N] [--jam PLACE@TICK]...
//                       [--random N] [--seed N] [--double TICK]... [--reload TICK]...
// unjam sweep PART... [--sets N] [--first-set N] [--cuts N] [--trays]
//
// The comments on Options and on the types in it are the text of --help.
import cli
import ./job { Count, Job, Part }
import ./printer { Incident, Place, Tick }

// Jams a simulated printer, and compares its old C recovery with the new one.
// A booklet's parts are listed in order. Each is `cover`, `tab` or a number of body pages.
pub data Options {
  sets: Count = 3,       // how many booklets the whole order has
  first_set: Count = 1,  // carry on the order from this set, which is at most --sets
  cuts: Count = 5,       // tab positions in each bank of tab stock
  command: Command,
} where first_set <= sets, "--first-set is above --sets"

pub type Command =
  // print the job once with each recovery, and show both stacks
  | compare(parts: Parts, CompareOptions)
  // try every single jam, and count wrong stacks and added waste
  | sweep(parts: Parts, SweepOptions)

pub type Parts = List<Part> where it.size > 0

pub data CompareOptions {
  // jam the feeder, aligner, front, inverter, back, exit, bridge, collator or stapler
  jams: List<JamOption>,
  doubles: List<TickOption>,  // make the next sheet that's pulled drag a second one along
  reloads: List<TickOption>,  // reload the tab tray, and throw away its part-used bank
  random: Size = 0,           // add this many jams at random
  seed: Int = 1,              // the same seed gives the same random jams
}

pub data SweepOptions {
  trays: Bool,  // also try every single double feed and reload
}

pub Options is cli.Cli { command as "COMMAND" }
pub SweepOptions is cli.Cli { trays as "--trays" }

pub CompareOptions is cli.Cli {
  jams as "--jam PLACE@TICK", doubles as "--double TICK", reloads as "--reload TICK"
}

// A tick is just digits, where an Int option would also accept a sign.
fn read_tick(text: Str) -> Tick? { Tick.of(try text.parse_digits(10)) }

pub data JamOption { place: Place, tick: Tick }

pub JamOption is Shown {
  fn text(self) -> Text { "{@place.name}@{@tick}" }
}

pub JamOption is FromText {
  misfit = "has to be a place and a tick, such as inverter@12"

  fn read(text: Str) -> JamOption? {
    (place, some(tick)) = text.cut('@') else return none
    JamOption { place: try Place.from_name(place), tick: try read_tick(tick) }
  }
}

pub data TickOption { tick: Tick }

pub TickOption is Shown {
  fn text(self) -> Text { "{@tick}" }
}

pub TickOption is FromText {
  misfit = "has to be a tick, such as 12"

  fn read(text: Str) -> TickOption? { TickOption { tick: try read_tick(text) } }
}

pub fn Options.job(self, parts: [Part]) -> Job { Job(parts, @sets, @cuts, @first_set) }

pub spec fn Options.asks_for(self, job: Job) -> Bool {
  job.first_set == @first_set and job.sets == @sets and job.cuts == @cuts
}

// What `--jam`, `--double` and `--reload` ask for.
pub fn CompareOptions.chosen_incidents(self) -> List<Incident> {
  @jams.map(jam => Incident { cause: :jam(jam.place), tick: jam.tick })
    + @doubles.map(at => Incident { cause: :double, tick: at.tick })
    + @reloads.map(at => Incident { cause: :reload, tick: at.tick })
}

// All that both recoveries have to face. This checks `chosen_incidents`, so it mustn't call it.
pub spec fn CompareOptions.along_with(self, drawn: [Incident]) -> [Incident] {
  @jams.map(jam => Incident { cause: :jam(jam.place), tick: jam.tick })
    + @doubles.map(at => Incident { cause: :double, tick: at.tick })
    + @reloads.map(at => Incident { cause: :reload, tick: at.tick })
    + drawn
}
