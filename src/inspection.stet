// Checks the finished stack as a person would, by the paper and the ink alone. It trusts neither
// the controller's tracking nor either recovery.

import ./job { Count, Job, Leaf, Stock, page_numbers }
import ./printer { Image, Paper }

pub type Fault =
  | wrong_side(found: Image?, wanted: Count?)  // None is a blank side.
  | wrong_stock(page: Count, found: Stock, wanted: Stock)
  | creased(page: Count)
  | ends_before(page: Count)
  | extra_sheets

spec fn shows(side: Image?, set: Int, page: Count?) -> Bool {
  if side is some(image) { image.set == set and page == image.page } else { page is none }
}

spec fn is_copy_of(paper: Paper, leaf: Leaf, set: Int) -> Bool {
  shows(paper.front, set, leaf.front)
    and shows(paper.back, set, leaf.back)
    and paper.stock == leaf.stock
    and not paper.is_creased
}

spec fn is_whole_set(papers: [Paper], leaves: [Leaf], set: Int) -> Bool {
  papers.size == leaves.size and every at, paper in papers { is_copy_of(paper, leaves[at], set) }
}

spec fn page_on(side: Image?) -> [Int] {
  if side is some(image) { [image.page] } else { [] }
}

// The page numbers that a reader sees, leafing through from the front.
spec fn pages_seen(papers: [Paper]) -> [Int] {
  last = papers.last() else return []
  pages_seen(papers[..papers.size - 1]) + page_on(last.front) + page_on(last.back)
}

proof fn whole_set_has_its_pages(papers: [Paper], leaves: [Leaf], set: Int) {
  require is_whole_set(papers, leaves, set)
  claim pages_seen(papers) == page_numbers(leaves)

  if papers.size > 0 {
    whole_set_has_its_pages(papers[..papers.size - 1], leaves[..leaves.size - 1], set)
  }
}

fn side_fault(found: Image?, set: Count, wanted: Count?) -> Fault? {
  if found == wanted.map(page => Image { set, page }) { none } else { :wrong_side(found, wanted) }
}

fn sheet_fault(paper: Paper, leaf: Leaf, set: Count) -> Fault? {
  claim (result is none) == is_copy_of(paper, leaf, set)

  if side_fault(paper.front, set, leaf.front) is some(fault) { return fault }
  if side_fault(paper.back, set, leaf.back) is some(fault) { return fault }
  if paper.stock != leaf.stock { return :wrong_stock(leaf.front, paper.stock, leaf.stock) }
  if paper.is_creased { :creased(leaf.front) } else { none }
}

pub fn first_fault(job: Job, set: Count, papers: [Paper]) -> Fault? {
  claim (result is none) == is_whole_set(papers, job.leaves, set)

  // A booklet that passes has each page exactly once and in order.
  claim if result is none { pages_seen(papers) == range_list(1, job.pages + 1) }

  for at, leaf in job.leaves {
    invariant at <= papers.size
    invariant every done in 0..at { is_copy_of(papers[done], job.leaves[done], set) }

    paper = papers.get(at) else return :ends_before(leaf.front)
    if sheet_fault(paper, leaf, set) is some(fault) { return fault }
  }

  if papers.size > job.leaves.size { return :extra_sheets }
  proof whole_set_has_its_pages(papers, job.leaves, set)
  none
}

// A repeat is any further copy of a set that was already delivered in good condition, as all those
// before the job's first set were. It may be faulty too.
pub data Booklet { set: Count, is_repeat: Bool, fault: Fault? }

spec fn good_copy_of(set: Count) -> Booklet { Booklet { set, is_repeat: false, fault: none } }

pub fn Booklet.is_good(self) -> Bool {
  claim result == (self == good_copy_of(@set))

  not @is_repeat and @fault is none
}

// Whether these papers, lying on top of the booklets `below`, are rightly described.
spec fn is_judged_truly(
  booklet: Booklet,
  papers: [Paper],
  leaves: [Leaf],
  first_set: Count,
  below: [Booklet],
) -> Bool {
  is_repeat = booklet.set < first_set or below.has(good_copy_of(booklet.set))
  papers.first()?.front?.set == booklet.set
    and booklet.is_repeat == is_repeat
    and (booklet.fault is none) == is_whole_set(papers, leaves, booklet.set)
}

// What was ordered: one whole copy of each set from the job's first to its last, in order, and
// nothing else.
pub spec fn fills_order(delivered: [List<Paper>], job: Job) -> Bool {
  job.first_set + delivered.size - 1 == job.sets
    and every at, papers in delivered { is_whole_set(papers, job.leaves, job.first_set + at) }
}

// Whether this is the lowest set, from `from` on, that has a good copy among the booklets, or is
// none if there's no such set.
pub spec fn is_lowest_good_set(found: Count?, from: Int, booklets: [Booklet]) -> Bool {
  if found is some(set) {
    set >= from
      and booklets.has(good_copy_of(set))
      and not booklets.any(booklet => booklet.is_good() and from <= booklet.set < set)
  } else {
    not booklets.any(booklet => booklet.is_good() and from <= booklet.set)
  }
}

pub type Stack {
  pub readonly booklets: List<Booklet> = [],
  pub readonly rejected_sheets: Size = 0,  // those in booklets that aren't good
  good_sets: List<Count> = [],

  // Only the verdicts are stored, so the claims keep the paper and what it was compared with.
  pub readonly delivered: ProofOnly<List<List<Paper>>> = proof_only([]),
  pub readonly leaves: ProofOnly<List<Leaf>>,
  pub readonly first_set: ProofOnly<Count>,
}
  claim every set: Count { @good_sets.has(set) == @booklets.has(good_copy_of(set)) }
  claim @good_sets.is_sorted()
  claim @delivered.size == @booklets.size and every at, booklet in @booklets {
    is_judged_truly(booklet, @delivered[at], @leaves, @first_set, @booklets[..at])
  }

pub spec fn Stack.is_judged_by(self, job: Job) -> Bool {
  @leaves == job.leaves and @first_set == job.first_set
}

pub fn Stack.new(job: Job) -> Stack {
  claim result.delivered == [] and result.is_judged_by(job) and result.rejected_sheets == 0

  Stack { leaves: proof_only(job.leaves), first_set: proof_only(job.first_set) }
}

// A booklet is taken for the set that its first page names.
pub fn Stack.add(edit self, job: Job, papers: [Paper]) {
  proved require @is_judged_by(job)
  claim @delivered == old @delivered + [papers] and @is_judged_by(job)
  claim @booklets.size == (old @booklets).size + 1
  claim @booklets[..@booklets.size - 1] == old @booklets
  claim @rejected_sheets
    == old @rejected_sheets + if @booklets[@booklets.size - 1].is_good() { 0 } else { papers.size }

  set = papers[0].front?.set else panic("the path prints the front of every sheet that it collates")
  booklet = Booklet {
    set,
    is_repeat: set < job.first_set or @lowest_good_set(from: set) == set,
    fault: first_fault(job, set, papers),
  }

  @booklets.push(booklet)
  @delivered = proof_only(@delivered + [papers])
  if booklet.is_good() {
    // Sets come nearly in order, so this seldom moves any.
    @good_sets.insert(@good_sets.partition_point(good => good < set), set)
  } else {
    @rejected_sheets += papers.size
  }
}

pub fn Stack.lowest_good_set(self, from: Int) -> Count? {
  claim is_lowest_good_set(result, from, @booklets)

  @good_sets.get(@good_sets.partition_point(good => good < from))
}

pub fn Stack.missing_sets(self, job: Job) -> List<Count> {
  // Each set of the run has a booklet or is missing, and never both. No other set is missing.
  claim every set: Count {
    result.has(set)
      == (job.first_set <= set <= job.sets and not @booklets.any(booklet => booklet.set == set))
  }

  claim every at in 1..result.size { result[at - 1] < result[at] }

  var has_booklet = List.filled(job.sets_to_print(), false)
  for done, booklet in @booklets {
    invariant every at, is_found in has_booklet {
      is_found == @booklets[..done].any(each => each.set == job.first_set + at)
    }

    if job.first_set <= booklet.set <= job.sets { has_booklet[booklet.set - job.first_set] = true }
  }

  var missing = List<Count>()
  for at, is_found in has_booklet {
    if not is_found { missing.push(job.first_set + at) }
  }

  missing
}

// Whether this is the stack that was ordered: one good booklet for each set to print, in order.
pub fn Stack.is_right(self, job: Job) -> Bool {
  claim if @is_judged_by(job) { result == fills_order(@delivered, job) }

  // Nobody who gets a booklet from a right stack finds a page missing, doubled or out of place.
  claim if @is_judged_by(job) and result {
    every papers in @delivered { pages_seen(papers) == range_list(1, job.pages + 1) }
  }

  prove every at, papers in @delivered {
    if is_whole_set(papers, job.leaves, job.first_set + at) {
      pages_seen(papers) == page_numbers(job.leaves)
    }
  } by {
    whole_set_has_its_pages(papers, job.leaves, job.first_set + at)
  }

  @booklets.size == job.sets_to_print()
    and every at, booklet in @booklets { booklet.set == job.first_set + at and booklet.is_good() }
}
