// The jobs, paper and incidents that several modules test with, and the helpers that they share.

import ./inspection { Stack }
import ./job { Count, Job, Part }
import ./printer { Cause, Image, Incident, Paper, Place, Tick }
import ./trial { Trial }

// It has two sets to print.
pub fn small_job(first_set: Count = 1) -> Job {
  Job([:cover, :divider, :body(3)], sets: first_set + 1, cuts: 3, first_set: first_set)
}

pub fn jam_at(place: Place, tick: Tick) -> Incident { Incident { cause: :jam(place), tick } }
pub fn double_at(tick: Tick) -> Incident { Incident { cause: :double, tick } }
pub fn reload_at(tick: Tick) -> Incident { Incident { cause: :reload, tick } }

pub fn image(set: Count, page: Count) -> Image { Image { set, page } }

pub fn good_set(set: Count) -> List<Paper> {
  [
    Paper { stock: :cover, front: image(set, 1), back: image(set, 2) },
    Paper { stock: :tab(1), front: image(set, 3), back: none },
    Paper { stock: :plain, front: image(set, 4), back: image(set, 5) },
    Paper { stock: :plain, front: image(set, 6), back: none },
  ]
}

// With so few, a generated stack often has a set twice.
pub type SetNumber = Int where 1 <= it <= 4

pub fn stack_of(booklets: [List<Paper>], first_set: Count = 1) -> Stack {
  job = small_job(first_set)
  var stack = Stack(job)
  for papers in booklets { stack.add(job, papers) }
  stack
}

// Counts waste from the other end: what left the trays and isn't in a good booklet. This checks
// `Trial.wasted_sheets`, so it mustn't use that or the figures that it adds up.
pub fn waste_by_trays(job: Job, outcome: Trial) -> Int {
  pulled = outcome.meters.pulled
  good = outcome.stack.booklets.count(booklet => booklet.is_good())
  pulled.plain + pulled.covers + pulled.tabs - good * job.leaves.size
}

pub const layouts: List<List<Part>> = [
  [:body(1)],
  [:divider],
  [:cover, :body(3), :cover],
  [:cover, :divider, :body(3), :divider, :cover],
  [:divider, :divider, :body(2), :divider, :divider],
]

// Small numbers make jams fall close together, and on each other's reprints.
pub type Few = Int where 1 <= it <= 7
pub type EarlyTick = Int where 0 <= it <= 60

// A test that draws each kind as a list of its own gets as many double feeds, and as many reloads,
// as it does jams.
pub fn incidents_by_kind(
  jams: [(Place, EarlyTick)],
  doubles: [EarlyTick],
  reloads: [EarlyTick],
) -> List<Incident> {
  jams.map(((place, tick)) => jam_at(place, tick))
    + doubles.map(tick => double_at(tick))
    + reloads.map(tick => reload_at(tick))
}

// A test that draws one list of all kinds gets fewer in all, so more sets come out between them.
pub fn incidents_of(hits: [(Cause, EarlyTick)]) -> List<Incident> {
  hits.map(((cause, tick)) => Incident { cause, tick })
}

pub type SmallPart = cover | divider | body(Few)

fn SmallPart.part(self) -> Part {
  match self {
    :cover => :cover
    :divider => :divider
    :body(pages) => :body(pages)
  }
}

// This leaves numbers for a few more sets.
pub type FirstSet = Int where 1 <= it <= 2_147_483_641

// The sets that a run prints.
pub data SetRange { first: FirstSet, count: Few }

pub fn SetRange.job(self, parts: [Part], cuts: Count) -> Job {
  Job(parts, @first + @count - 1, cuts, @first)
}

// What a test generates a job from.
pub data Order { first: SmallPart, rest: List<SmallPart>, sets: SetRange, cuts: Few }

// The model's time grows with the square of a job's size.
pub type ShortOrder = Order where it.rest.size < 32

pub fn Order.job(self) -> Job {
  @sets.job([@first.part()] + @rest.map(part => part.part()), @cuts)
}

// The job of a whole order with as many sets as this one prints.
pub fn Order.whole_job(self) -> Job { Order { ..self, sets: SetRange { ..@sets, first: 1 } }.job() }

// Too long to be a ShortOrder. It has 72 parts, and 35 dividers that leave a spare tab.
pub fn long_job() -> Job {
  var parts: List<Part> = [:cover]
  for chapter in 0..35 { parts.extend([:divider, :body(chapter % 7 + 1)]) }
  parts.push(:cover)
  Job(parts, sets: 3, cuts: 4)
}
