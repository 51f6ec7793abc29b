// Puts the results of trials into words.

import unicode
import ./comparison { Comparison, Section }
import ./inspection { Booklet, Fault, Stack }
import ./job { Count, Job, Stock }
import ./printer { Image, Plan }
import ./sweep { Sweep, Tally }
import ./trial { Caught, Stop, Trial }

pub fn comparison_text(job: Job, results: Comparison) -> Text {
  sections = [
    job_line(job),
    "Old recovery (C)\n{story(job, results.with_old)}",
    "New recovery\n{story(job, results.with_new)}",
    totals(job, results.with_old.trial, results.with_new.trial),
  ]
  sections.join("\n")
}

pub fn sweep_table(job: Job, results: Sweep) -> Text {
  var rows: List<List<Text>> = [
    ["place", "jams", "old wrong", "new wrong", "old waste", "new waste"],
  ]
  for (cause, tally) in results.by_cause { rows.push(tally_row("{cause}", tally)) }
  rows.push(tally_row("all", results.total))

  "{job_line(job)}\n{unicode.format_table(rows, [:left, :right, :right, :right, :right, :right])}"
}

fn tally_row(label: Str, tally: Tally) -> List<Text> {
  [
    label,
    "{tally.runs}",
    "{tally.with_old.wrong_stacks}",
    "{tally.with_new.wrong_stacks}",
    "{tally.with_old.extra_waste}",
    "{tally.with_new.extra_waste}",
  ]
}

fn counted(count: Int, noun: Str) -> Text { count.with_noun(noun, "{noun}s") }

fn job_line(job: Job) -> Text {
  var line = "{counted(job.sets, "set")} of {counted(job.pages, "page")}"
  line += " on {counted(job.leaves.size, "sheet")}"
  if job.dividers > 0 {
    line += ", with {counted(job.dividers, "divider")} on {job.cuts}-cut tabs"
  }

  if job.first_set > 1 { line += ", starting at set {job.first_set}" }

  "{line}\n"
}

fn story(job: Job, section: Section) -> Text {
  trial = section.trial
  var text = ""
  for stop in trial.stops { text += stop_lines(job, stop) }
  for incident in trial.missed { text += "  {incident} met no paper\n" }
  text += stack_lines(trial.stack)
  text += set_lines(trial.stack.missing_sets(job), set => set, _ => "MISSING")
  if section.is_untried { text += "  UNTRIED: no restart came after a delivery\n" }

  text
}

fn stop_lines(job: Job, stop: Stop) -> Text {
  title = match stop.cause {
    :double => "double feed@{stop.stopped_at}"
    :jam(place) => "jam {place.name}@{stop.stopped_at}"
    :reload => "reload@{stop.stopped_at}"
  }

  plan = stop.plan else return "  {title}: not noticed\n"
  var lines = "  {title}: {caught_text(stop.caught)}\n    {plan_line(job, stop.caught, plan)}\n"
  if stop.goes_back_over is some(set) {
    lines += "    GOES BACK over set {set}, already delivered\n"
  }

  lines
}

fn caught_text(caught: Caught) -> Text {
  "{counted(caught.in_flight, "sheet")} in flight, {caught.half_printed} half printed"
}

fn plan_line(job: Job, caught: Caught, plan: Plan) -> Text {
  var steps = List<Text>()
  if plan.discards_partial_set and caught.collated > 0 {
    steps.push("discard a partial set of {caught.collated}")
  }

  if plan.kept_in_flight > 0 { steps.push("keep {plan.kept_in_flight}") }
  purged = caught.in_flight - plan.kept_in_flight
  if purged > 0 { steps.push("purge {purged}") }
  if plan.tabs_to_skip > 0 { steps.push("skip {counted(plan.tabs_to_skip, "tab")}") }

  set = job.set_of(plan.resume_at)
  page = job.leaf_of(plan.resume_at).front
  steps.push(
    if set > job.sets { "nothing left to print" } else { "resume at set {set} page {page}" }
  )
  steps.join(", ")
}

// Lists the stack from the bottom up.
fn stack_lines(stack: Stack) -> Text {
  set_lines(stack.booklets, booklet => booklet.set, booklet => verdict_text(booklet))
}

// Consecutive sets with the same verdict share a line.
fn set_lines<T>(items: [T], set_of: fn(T) -> Count, verdict_of: fn(T) -> Text) -> Text {
  var text = "", run_start = 0
  for at, item in items {
    set = set_of(item)
    verdict = verdict_of(item)
    if items.get(at + 1) is some(next) and set_of(next) == set + 1 and verdict_of(next) == verdict {
      continue
    }

    first = set_of(items[run_start])
    sets = if first == set { "set {first}" } else { "sets {first}-{set}" }
    text += "  {sets}: {verdict}\n"
    run_start = at + 1
  }

  text
}

fn verdict_text(booklet: Booklet) -> Text {
  if booklet.is_good() { return "good" }

  var findings = List<Text>()
  if booklet.is_repeat { findings.push("REPEAT, already delivered") }
  if booklet.fault is some(fault) { findings.push("FAULTY, {fault_text(booklet.set, fault)}") }
  findings.join(", and ")
}

fn fault_text(set: Count, fault: Fault) -> Text {
  match fault {
    :wrong_side(found, wanted) => {
      expected = wanted.map(page => Image { set, page })
      "{side_text(set, found)} is where {side_text(set, expected)} should be"
    }
    :wrong_stock(page, found, wanted) =>
      "page {page} is on {stock_text(found)}, not {stock_text(wanted)}"
    :creased(page) => "page {page} is creased"
    :ends_before(page) => "it ends before page {page}"
    :extra_sheets => "it goes on after its last page"
  }
}

fn side_text(set: Count, side: Image?) -> Text {
  image = side else return "a blank side"
  if image.set == set { "page {image.page}" } else { "page {image.page} of set {image.set}" }
}

fn stock_text(stock: Stock) -> Text {
  match stock {
    :plain => "plain paper"
    :cover => "cover stock"
    :tab(cut) => "tab {cut}"
  }
}

fn totals(job: Job, with_old: Trial, with_new: Trial) -> Text {
  var rows: List<List<Text>> = [["", "old", "new"]]
  new_figures = figures(job, with_new)
  for at, (label, old_figure) in figures(job, with_old) {
    rows.push([label, old_figure, new_figures[at].1])
  }

  unicode.format_table(rows, [:left, :right, :right])
}

fn figures(job: Job, trial: Trial) -> List<(Text, Text)> {
  booklets = trial.stack.booklets
  good = booklets.count(booklet => booklet.is_good())
  [
    ("stack", if trial.stack.is_right(job) { "right" } else { "WRONG" }),
    ("  good sets", "{good}/{job.sets_to_print()}"),
    ("  faulty", "{booklets.count(booklet => booklet.fault is not none)}"),
    ("  repeated", "{booklets.count(booklet => booklet.is_repeat)}"),
    ("wasted sheets", "{trial.wasted_sheets()}"),
    ("  plain", "{trial.meters.wasted.plain}"),
    ("  covers", "{trial.meters.wasted.covers}"),
    ("  tabs", "{trial.meters.wasted.tabs}"),
    ("  in faulty or repeated sets", "{trial.stack.rejected_sheets}"),
  ]
}
