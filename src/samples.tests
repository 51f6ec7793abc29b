// Jobs that several modules test with.

import ./inspection { Stack }
import ./job { Count, Job, Part }
import ./printer { Image, Incident, Paper, Place, Tick }

// It has two sets to print.
pub fn small_job(first_set: Count = 1) -> Job {
  Job([:cover, :divider, :body(3)], sets: first_set + 1, cuts: 3, first_set: first_set)
}

pub fn jam_at(place: Place, tick: Tick) -> Incident { Incident { cause: :jam(place), tick } }
pub fn double_at(tick: Tick) -> Incident { Incident { cause: :double, tick } }
pub fn reload_at(tick: Tick) -> Incident { Incident { cause: :reload, tick } }

pub fn image(set: Count, page: Count) -> Image { Image { set, page } }

pub fn good_set(set: Count) -> List<Paper> {
  [
    Paper { stock: :cover, front: image(set, 1), back: image(set, 2) },
    Paper { stock: :tab(1), front: image(set, 3), back: none },
    Paper { stock: :plain, front: image(set, 4), back: image(set, 5) },
    Paper { stock: :plain, front: image(set, 6), back: none },
  ]
}

pub fn stack_of(booklets: [List<Paper>], first_set: Count = 1) -> Stack {
  job = small_job(first_set)
  var stack = Stack(job)
  for papers in booklets { stack.add(job, papers) }
  stack
}

pub const layouts: List<List<Part>> = [
  [:body(1)],
  [:divider],
  [:cover, :body(3), :cover],
  [:cover, :divider, :body(3), :divider, :cover],
  [:divider, :divider, :body(2), :divider, :divider],
]

// Small numbers make jams fall close together, and on each other's reprints.
pub type Few = Int where 1 <= it <= 7
pub type EarlyTick = Int where 0 <= it <= 60
pub type SmallPart = cover | divider | body(Few)

fn SmallPart.part(self) -> Part {
  match self {
    :cover => :cover
    :divider => :divider
    :body(pages) => :body(pages)
  }
}

// This leaves numbers for a few more sets.
pub type FirstSet = Int where 1 <= it <= 2_147_483_641

// What a test generates a job from.
pub data Order {
  first: SmallPart,
  rest: List<SmallPart>,
  first_set: FirstSet,
  sets_to_print: Few,
  cuts: Few,
}

// The model's time grows with the square of a job's size.
pub type ShortOrder = Order where it.rest.size < 32

pub fn Order.job(self) -> Job {
  sets = @first_set + @sets_to_print - 1
  Job([@first.part()] + @rest.map(part => part.part()), sets, @cuts, @first_set)
}

// Too long to be a ShortOrder. It has 72 parts, and 35 dividers that leave a spare tab.
pub fn long_job() -> Job {
  var parts: List<Part> = [:cover]
  for chapter in 0..35 { parts.extend([:divider, :body(chapter % 7 + 1)]) }
  parts.push(:cover)
  Job(parts, sets: 3, cuts: 4)
}
