// A print job: the sheets of one booklet, and which sets of it to make.

// The C controller keeps each of a job's numbers in an int.
pub type Count = Int where 1 <= it <= 2_147_483_647

// Tab stock is precut, and comes in banks whose positions run from 1 to the number of cuts.
pub type Stock = plain | cover | tab(Count)

// What a booklet is made of. A body is a run of pages that starts on a new sheet.
pub type Part = cover | divider | body(Count)

pub Part is Shown {
  fn text(self) -> Text {
    match self {
      :cover => "cover"
      :divider => "tab"
      :body(pages) => "{pages}"
    }
  }
}

pub Part is FromText {
  misfit = "has to be cover, tab or a number of pages from 1 to 2147483647"

  fn read(text: Str) -> Part? {
    match text {
      "cover" => :cover
      "tab" => :divider
      else => :body(try Count.of(try text.parse_digits(10)))
    }
  }
}

// One sheet of the booklet as it should come out. Pages are numbered from 1 through the whole
// booklet, including its covers and dividers.
pub data Leaf { stock: Stock, front: Count, back: Count? }

pub type TooManyPages {}

pub fn Leaf.is_divider(self) -> Bool { @stock is :tab(_) }

pub spec fn page_numbers(leaves: [Leaf]) -> [Int] {
  last = leaves.last() else return []
  before = page_numbers(leaves[..leaves.size - 1])
  if last.back is some(back) { before + [last.front, back] } else { before + [last.front] }
}

pub type Job {
  pub readonly sets: Count,       // in the whole order
  pub readonly first_set: Count,  // Those before it came out well, and have been taken away.
  pub readonly cuts: Count,
  pub readonly leaves: List<Leaf> = [],
  pub readonly pages: Size = 0,
  pub readonly dividers: Size = 0,
}
  claim @first_set <= @sets
  // The booklet has each page once, in order.
  claim page_numbers(@leaves) == range_list(1, @pages + 1)
  // Its dividers take the tab positions in turn, starting from the first.
  claim every at, leaf in @leaves {
    if leaf.stock is :tab(cut) {
      cut == @leaves[..at].count(each => each.stock is :tab(_)) % @cuts + 1
    }
  }
  claim @dividers == @leaves.count(leaf => leaf.stock is :tab(_))

pub fn Job.sets_to_print(self) -> Count { @sets - @first_set + 1 }

// The set that a sheet is in, if the run's sheets are counted from 0. It may be past the last set.
pub fn Job.set_of(self, serial: Int) -> Int { @first_set + serial / @leaves.size }

// What that sheet should be, within its set.
pub fn Job.leaf_of(self, serial: Int) -> read Leaf { @leaves[serial % @leaves.size] }

// What a sheet is made of and how many of its sides are printed. Its page numbers and its tab
// position are left to Job's claims.
spec type Material = plain | cover | tab
spec data Form { material: Material, sides: Int }

spec fn form_of(leaf: Leaf) -> Form {
  material: Material = match leaf.stock {
    :plain => :plain
    :cover => :cover
    :tab(_) => :tab
  }

  Form { material, sides: if leaf.back is none { 1 } else { 2 } }
}

spec fn Job.forms(self) -> [Form] { @leaves.map(leaf => form_of(leaf)) }

spec fn forms_asked_by(part: Part) -> [Form] {
  match part {
    :cover => [Form { material: :cover, sides: 2 }]
    :divider => [Form { material: :tab, sides: 1 }]
    :body(pages) => range_list(0, (pages + 1) / 2)
      .map(sheet => Form { material: :plain, sides: min(pages - 2 * sheet, 2) })
  }
}

spec fn pages_asked_by(part: Part) -> Int {
  match part {
    :cover => 2
    :divider => 1
    :body(pages) => pages
  }
}

pub fn Job.new(parts: [Part], sets: Count, cuts: Count, first_set: Count = 1) -> Job {
  require first_set <= sets
  claim fails == (parts.sum(part => pages_asked_by(part)) > 2_147_483_647)
  claim if succeeds {
    result.sets == sets and result.cuts == cuts and result.first_set == first_set
  }

  // Each part has sheets of its own, in the order that they were asked for, and there are no
  // others.
  claim if succeeds {
    result.forms() == parts.flat_map(part => forms_asked_by(part))
  }

  // No page is lost or added.
  claim if succeeds { result.pages == parts.sum(part => pages_asked_by(part)) }

  var job = Job { sets, first_set, cuts }
  pages = parts.sum(part => part.pages())
  if pages > 0 and Count.of(pages) is none { fail TooManyPages {} }

  for at, part in parts {
    // The job so far is what the parts so far ask for.
    invariant job.forms() == parts[..at].flat_map(done => forms_asked_by(done))

    // It has just their pages, too.
    invariant job.pages == parts[..at].sum(done => pages_asked_by(done))

    job.add_part(part)
  }

  job
}

fn Job.add_part(edit self, part: Part) {
  claim @forms() == (old self).forms() + forms_asked_by(part)
  claim @pages == old @pages + pages_asked_by(part)

  for sheet in 0..part.pages() / 2 {
    invariant @forms() == (old self).forms() + forms_asked_by(part)[..sheet]
    invariant @pages == old @pages + 2 * sheet

    @add_leaf(part, is_two_sided: true)
  }

  if part.pages() % 2 == 1 { @add_leaf(part, is_two_sided: false) }
}

fn Part.pages(self) -> Int {
  match self {
    :cover => 2
    :divider => 1
    :body(pages) => pages
  }
}

fn Job.add_leaf(edit self, part: Part, is_two_sided: Bool) {
  stock: Stock = match part {
    :cover => :cover
    :divider => :tab(@dividers % @cuts + 1)
    :body(_) => :plain
  }

  @leaves.push(Leaf {
    stock,
    front: @pages + 1,
    back: if is_two_sided { @pages + 2 } else { none },
  })

  @pages += if is_two_sided { 2 } else { 1 }
  if part is :divider { @dividers += 1 }
}
