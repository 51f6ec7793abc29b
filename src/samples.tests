// A job that several modules test with.

import ./job { Count, Job }
import ./printer { Image, Paper }

pub fn small_job() -> Job { Job([:cover, :divider, :body(3)], sets: 2, cuts: 3) }

pub fn image(set: Count, page: Count) -> Image { Image { set, page } }

pub fn good_set(set: Count) -> List<Paper> {
  [
    Paper { stock: :cover, front: image(set, 1), back: image(set, 2) },
    Paper { stock: :tab(1), front: image(set, 3), back: none },
    Paper { stock: :plain, front: image(set, 4), back: image(set, 5) },
    Paper { stock: :plain, front: image(set, 6), back: none },
  ]
}
