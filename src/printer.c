// The C side of printer.stet, which drives the controller and converts its values.
// files: legacy
// cc: -Ilegacy legacy/path.c legacy/resume.c
#include <stdlib.h>
#include "path.h"
#include "resume.h"
#include "stet.h"

struct Printer {
  struct path path;
  struct resume resume;
};

_Static_assert((int)Place_stapler == AT_STAPLER, "a Place is passed as the controller's number");

static int tray_of(Stock stock) {
  switch (stock.kind) {
    case Stock_plain: return TRAY_PLAIN;
    case Stock_cover: return TRAY_COVER;
    case Stock_tab: return TRAY_TAB;
  }
  abort();
}

static Stock stock_of(const struct sheet *sheet) {
  switch (sheet->tray) {
    case TRAY_PLAIN: return (Stock){.kind = Stock_plain};
    case TRAY_COVER: return (Stock){.kind = Stock_cover};
    case TRAY_TAB: return (Stock){.kind = Stock_tab, .tab = sheet->cut};
  }
  abort();
}

static ImageOrNone image_of(struct image side) {
  return (ImageOrNone){.is_some = side.page != 0, .value = {.set = side.set, .page = side.page}};
}

static Paper paper_of(const struct sheet *sheet) {
  return (Paper){
    .stock = stock_of(sheet),
    .front = image_of(sheet->front),
    .back = image_of(sheet->back),
    .is_creased = sheet->creased,
  };
}

// The controller can't see a tab's position, and goes by its own count.
static Tracked tracked_of(const struct sheet *sheet) {
  Tracked tracked = {.serial = sheet->serial, .paper = paper_of(sheet)};
  if (sheet->tray == TRAY_TAB) tracked.paper.stock.tab = sheet->counted_cut;
  return tracked;
}

static SheetCounts counts_of(const long long by_tray[NTRAYS]) {
  return (SheetCounts){
    .plain = by_tray[TRAY_PLAIN],
    .covers = by_tray[TRAY_COVER],
    .tabs = by_tray[TRAY_TAB],
  };
}

static Event delivery_of(const struct pile *set) {
  Event event = {.kind = Event_delivered};
  for (long long i = 0; i < set->count; i++) stet_push(&event.delivered, paper_of(&set->sheets[i]));
  return event;
}

static Event stop_for(Cause cause) {
  return (Event){.kind = Event_stopped, .stopped = cause};
}

static Printer *printer_Printer_open(
  LeafList leaves, int64_t first_set, int64_t sets, int64_t cuts
) {
  Printer *self = calloc(1, sizeof *self);
  struct leaf *booklet = calloc(leaves.size, sizeof *booklet);
  if (!self || !booklet) abort();

  for (size_t i = 0; i < leaves.size; i++) {
    Leaf leaf = leaves.data[i];
    booklet[i].tray = tray_of(leaf.stock);
    booklet[i].front = leaf.front;
    booklet[i].back = leaf.back.is_some ? leaf.back.value : 0;
  }
  path_open(&self->path, booklet, leaves.size, first_set, sets, cuts);
  return self;
}

static void printer_free_Printer(Printer *self) {
  path_close(&self->path);
  free(self);
}

static Event printer_Printer_run(Printer *self, IncidentList incidents) {
  struct path *path = &self->path;
  while (path_busy(path)) {
    if (path_sense(path)) return stop_for((Cause){.kind = Cause_double});
    for (size_t i = 0; i < incidents.size; i++) {
      if (incidents.data[i].tick > path->tick) continue;
      Cause cause = incidents.data[i].cause;
      switch (cause.kind) {
        case Cause_double:
          if (path_double(path)) return (Event){.kind = Event_doubled};
          break;
        case Cause_jam:
          if (path_jam(path, cause.jam)) return stop_for(cause);
          break;
        case Cause_reload:
          path_reload(path);
          return stop_for(cause);
      }
    }
    path_step(path);
    resume_watch(&self->resume, path);
    if (path->delivered.count > 0) return delivery_of(&path->delivered);
  }
  return (Event){.kind = Event_finished};
}

static Plan printer_Printer_old_plan(Printer *self, Place jammed_at) {
  struct restart restart;
  resume_plan(&self->resume, &self->path, jammed_at, &restart);
  return (Plan){
    .discards_partial_set = restart.dump_collator,
    .kept_in_flight = restart.let_through,
    .resume_at = restart.next_serial,
    .tabs_to_skip = restart.tabs_to_skip,
  };
}

static void printer_Printer_restart(Printer *self, Plan plan) {
  struct restart restart = {
    .dump_collator = plan.discards_partial_set,
    .let_through = plan.kept_in_flight,
    .next_serial = plan.resume_at,
    .tabs_to_skip = plan.tabs_to_skip,
  };
  path_restart(&self->path, &restart);
}

static Tracking printer_Printer_tracking(Printer *self) {
  const struct path *path = &self->path;
  Tracking tracking = {
    .sets_delivered = path->sets_stacked,
    .is_stapling = path->stapler.count > 0,
    .tabs_pulled = path->tabs_counted,
  };
  for (long long i = 0; i < path->collator.count; i++) {
    stet_push(&tracking.partial_set, tracked_of(&path->collator.sheets[i]));
  }
  for (int at = AT_BRIDGE; at >= AT_FEEDER; at--) {
    if (IN_JOB(&path->station[at])) stet_push(&tracking.in_flight, tracked_of(&path->station[at]));
  }
  return tracking;
}

static Meters printer_Printer_meters(Printer *self) {
  return (Meters){
    .ticks = self->path.tick,
    .pulled = counts_of(self->path.pulled),
    .wasted = counts_of(self->path.wasted),
  };
}
