// A slow, plain paper path, which says what the C controller should report and do. Where the C
// code shifts stations and keeps counters, this lists every sheet that was ever pulled, and works
// out each report from that list. Keep it apart from the code that it checks.

import ./job { Job, Stock }
import ./printer {
  Event, Image, Incident, Meters, Paper, Place, Plan, SheetCounts, Tracked, Tracking,
}

const staple_ticks = 3

// A double feed's second sheet is hidden behind the one before it, until that one is destroyed.
type Location = engine | hidden | collator | stapler | stack | bin

// A sheet with no serial is bound for the purge tray.
data Sheet {
  stock: Stock,
  serial: Int?,
  pulled_at: Int,
  load: Int,  // how many reloads came before it
  at: Location,
  is_creased: Bool = false,
}

fn Sheet.is_known_tab_of(self, load: Int) -> Bool {
  @stock is :tab(_) and @load == load and @at is not :hidden
}

pub type PathModel {
  job: Job,
  sheets: List<Sheet> = [],  // in the order that they were pulled
  tick: Size = 0,
  reloads: Int = 0,
  next_serial: Int = 0,
  tabs_to_skip: Int = 0,
  stapled_at: Int = 0,
  sets_delivered: Size = 0,
}

pub fn PathModel.new(job: Job) -> PathModel { PathModel { job } }

pub fn PathModel.run(edit self, incidents: [Incident]) -> Event {
  while @has_more_to_feed() or @sheets.any(sheet => sheet.at is :engine | :collator | :stapler) {
    if @sheet_at(:exit) is some(at) and @hidden_behind(at) is not none {
      @destroy(at)
      return :stopped(:double)
    }

    for incident in incidents {
      if incident.tick > @tick { continue }
      match incident.cause {
        :double => if @try_to_double() { return :doubled }
        :jam(place) => if @try_to_jam(place) { return :stopped(:jam(place)) }
        :reload => {
          @reload()
          return :stopped(:reload)
        }
      }
    }

    if @step() is some(papers) { return :delivered(papers) }
  }

  :finished
}

pub fn PathModel.restart(edit self, plan: Plan) {
  if plan.discards_partial_set { @move_all(:collator, :bin) }
  var kept = 0
  for edit sheet in @sheets {
    if sheet.at is :engine and sheet.serial is not none {
      if kept < plan.kept_in_flight { kept += 1 } else { sheet.serial = none }
    }
  }

  @next_serial = plan.resume_at
  @tabs_to_skip = plan.tabs_to_skip
}

pub fn PathModel.tracking(self) -> Tracking {
  Tracking {
    sets_delivered: @sets_delivered,
    is_stapling: @has_paper_in(:stapler),
    partial_set: @tracked_in(:collator),
    in_flight: @tracked_in(:engine),
    tabs_pulled: @sheets.count(sheet => sheet.is_known_tab_of(@reloads)),
  }
}

pub fn PathModel.meters(self) -> Meters {
  Meters {
    ticks: @tick,
    pulled: count_stock(@sheets.map(sheet => sheet.stock)),
    wasted: count_stock(@sheets.filter(sheet => sheet.at is :bin).map(sheet => sheet.stock)),
  }
}

pub fn PathModel.hidden_sheets(self) -> Int { @sheets.count(sheet => sheet.at is :hidden) }

// The sheets in flight that have already passed this place.
pub fn PathModel.in_flight_past(self, place: Place) -> List<Tracked> {
  @sheets
    .filter(sheet => sheet.at is :engine and @tick - sheet.pulled_at > Int(place))
    .filter_map(sheet => @tracked(sheet))
}

// Whether the jam that has just happened is in one of the old recovery's three blind spots, as
// README.md gives them.
pub fn PathModel.is_blind_spot(self, jammed_at: Place) -> Bool {
  lost = @sheets.first_where(sheet => @tick - sheet.pulled_at == Int(jammed_at))
  match jammed_at {
    :bridge => lost?.serial is not none
    :feeder => lost?.stock is some(:tab(_))
    :collator | :stapler => not @has_paper_in(:stapler) and @sets_delivered % 2 == 1
    else => false
  }
}

pub fn count_stock(stocks: [Stock]) -> SheetCounts {
  SheetCounts {
    plain: stocks.count(stock => stock is :plain),
    covers: stocks.count(stock => stock is :cover),
    tabs: stocks.count(stock => stock is :tab(_)),
  }
}

// Returns the set that reaches the stack in this tick, if one does.
fn PathModel.step(edit self) -> List<Paper>? {
  leaving = @sheet_at(:bridge)
  @tick += 1

  ends_a_set = leaving is some(at)
    and @sheets[at].serial is some(serial)
    and (serial + 1) % @job.leaves.size == 0

  var delivered: List<Paper>? = none
  if @has_paper_in(:stapler) and (@tick >= @stapled_at or ends_a_set) {
    delivered = @tracked_in(:stapler).map(sheet => sheet.paper)
    @move_all(:stapler, :stack)
    @sets_delivered += 1
  }

  if leaving is some(at) {
    @sheets[at].at = if @sheets[at].serial is none { :bin } else { :collator }
  }

  if ends_a_set {
    @move_all(:collator, :stapler)
    @stapled_at = @tick + staple_ticks
  }

  @feed()
  if not @has_more_to_feed() and not @has_paper_in(:engine) { @move_all(:collator, :bin) }
  delivered
}

fn PathModel.feed(edit self) {
  to_come = @rest_of_set()
  if to_come.is_empty() or to_come[0] is :tab(_) {
    if @tabs_to_skip > 0 {
      @tabs_to_skip -= 1
      @pull(@top_tab(), serial: none)
      return
    }
  }

  stock = to_come.first() else return
  @pull(if stock is :tab(_) { @top_tab() } else { stock }, serial: @next_serial)
  @next_serial += 1

  // After a set's last divider, the positions that the set doesn't use are purged.
  if stock is :tab(cut) and count_stock(to_come).tabs == 1 { @tabs_to_skip = @job.cuts - cut }
}

fn PathModel.set_of(self, serial: Int) -> Int { @job.first_set + serial / @job.leaves.size }

// The stock that's still to be fed for the current set. It's empty once the job is all fed.
fn PathModel.rest_of_set(self) -> List<Stock> {
  if @set_of(@next_serial) > @job.sets { return [] }
  @job.leaves[@next_serial % @job.leaves.size..].map(leaf => leaf.stock)
}

fn PathModel.has_more_to_feed(self) -> Bool { not @rest_of_set().is_empty() or @tabs_to_skip > 0 }

fn PathModel.top_tab(self) -> Stock {
  previous = @sheets.last_where(sheet => sheet.stock is :tab(_))?.stock
  if previous is some(:tab(cut)) and cut < @job.cuts { :tab(cut + 1) } else { :tab(1) }
}

fn PathModel.pull(edit self, stock: Stock, serial: Int?, to: Location = :engine) {
  @sheets.push(Sheet { stock, serial, pulled_at: @tick, load: @reloads, at: to })
}

fn PathModel.reload(edit self) {
  while @top_tab() != :tab(1) { @pull(@top_tab(), serial: none, to: :bin) }
  @reloads += 1
}

// Returns false if there's no paper there.
fn PathModel.try_to_jam(edit self, place: Place) -> Bool {
  match place {
    :stapler => {
      if not @has_paper_in(:stapler) { return false }
      @move_all(:stapler, :bin)
    }
    :collator => {
      top = @sheets.find_last_where(sheet => sheet.at is :collator) else return false
      @sheets[top].is_creased = true
    }
    else => {
      at = @sheet_at(place) else return false
      @destroy(at)
    }
  }

  true
}

// Returns false unless a single sheet has just been pulled.
fn PathModel.try_to_double(edit self) -> Bool {
  at = @sheet_at(:feeder) else return false
  if @hidden_behind(at) is not none { return false }
  stock = @sheets[at].stock
  @pull(if stock is :tab(_) { @top_tab() } else { stock }, serial: none, to: :hidden)
  true
}

fn PathModel.destroy(edit self, at: Int) {
  @sheets[at].at = :bin
  if @hidden_behind(at) is some(second) { @sheets[second].at = :bin }
}

fn PathModel.hidden_behind(self, at: Int) -> Int? {
  if @sheets.get(at + 1)?.at == :hidden { at + 1 } else { none }
}

fn PathModel.sheet_at(self, station: Place) -> Int? {
  @sheets.find_where(sheet => sheet.at is :engine and @tick - sheet.pulled_at == Int(station))
}

fn PathModel.has_paper_in(self, location: Location) -> Bool {
  @sheets.any(sheet => sheet.at == location)
}

fn PathModel.move_all(edit self, from: Location, to: Location) {
  for edit sheet in @sheets {
    if sheet.at == from { sheet.at = to }
  }
}

fn PathModel.tracked_in(self, location: Location) -> List<Tracked> {
  @sheets.filter(sheet => sheet.at == location).filter_map(sheet => @tracked(sheet))
}

// In the engine, a tab is taken to follow those of its load that anyone knows of.
fn PathModel.supposed_stock(self, sheet: Sheet) -> Stock {
  if sheet.stock is not :tab(_) { return sheet.stock }
  earlier =
    @sheets.count(other => other.pulled_at < sheet.pulled_at and other.is_known_tab_of(sheet.load))
  :tab(earlier % @job.cuts + 1)
}

fn PathModel.tracked(self, sheet: Sheet) -> Tracked? {
  serial = try sheet.serial
  leaf = @job.leaves[serial % @job.leaves.size]
  set = @set_of(serial)
  traveled = @tick - sheet.pulled_at
  paper = Paper {
    stock: if sheet.at is :engine { @supposed_stock(sheet) } else { sheet.stock },
    front: if traveled >= Int(Place.front) { Image { set, page: leaf.front } } else { none },
    back: if traveled >= Int(Place.back) {
      leaf.back.map(page => Image { set, page })
    } else {
      none
    },
    is_creased: sheet.is_creased,
  }

  Tracked { serial, paper }
}
