/* path.c -- steps sheets from the trays to the stack. */
#include <stdlib.h>
#include <string.h>
#include "path.h"

#define STAPLE_TICKS 3

static void pile_add(struct pile *pile, const struct sheet *s)
{
    if (pile->count == pile->room) {
        pile->room = pile->room * 2 + 16;
        pile->sheets = realloc(pile->sheets, pile->room * sizeof *s);
        if (pile->sheets == NULL)
            abort();
    }
    pile->sheets[pile->count++] = *s;
}

/* The pile moved to must be empty. */
static void pile_move(struct pile *from, struct pile *to)
{
    struct pile empty = *to;

    *to = *from;
    *from = empty;
}

static void pile_waste(struct path *p, struct pile *pile)
{
    while (pile->count > 0)
        p->wasted[pile->sheets[--pile->count].tray]++;
}

void path_open(struct path *p, struct leaf *leaves, int nleaves, int first_set, int nsets,
               int ncuts)
{
    int i, dividers = 0;

    memset(p, 0, sizeof *p);
    p->leaves = leaves;
    p->nleaves = nleaves;
    p->first_set = first_set;
    p->nsets = nsets;
    p->ncuts = ncuts;
    p->last_divider = -1;
    for (i = 0; i < nleaves; i++) {
        if (leaves[i].tray == TRAY_TAB) {
            p->last_divider = i;
            dividers++;
        }
    }
    p->spare_tabs = (ncuts - dividers % ncuts) % ncuts;
}

void path_close(struct path *p)
{
    free(p->leaves);
    free(p->collator.sheets);
    free(p->stapler.sheets);
    free(p->delivered.sheets);
}

static int all_fed(const struct path *p)
{
    return p->next_serial >= (long long)p->nsets * p->nleaves;
}

static int engine_busy(const struct path *p)
{
    int at;

    for (at = 0; at < NSTATIONS; at++)
        if (p->station[at].present)
            return 1;
    return !all_fed(p) || p->tabs_to_skip > 0;
}

int path_busy(const struct path *p)
{
    return engine_busy(p) || p->collator.count > 0 || p->stapler.count > 0;
}

/* A tray can only give its top sheet, so nothing but the number pulled decides a tab's position. */
static void pull(struct path *p, int tray, long long serial)
{
    struct sheet *s = &p->station[AT_FEEDER];

    s->present = 1;
    s->serial = serial;
    s->tray = tray;
    if (tray == TRAY_TAB) {
        s->cut = (int)(p->pulled[tray] % p->ncuts) + 1;
        s->counted_cut = (int)(p->tabs_counted++ % p->ncuts) + 1;
        s->load = p->load;
    }
    p->pulled[tray]++;
}

static void feed(struct path *p)
{
    int index = (int)(p->next_serial % p->nleaves);

    if (p->tabs_to_skip > 0 && (all_fed(p) || p->leaves[index].tray == TRAY_TAB)) {
        pull(p, TRAY_TAB, PURGE);
        p->tabs_to_skip--;
    } else if (!all_fed(p)) {
        pull(p, p->leaves[index].tray, p->next_serial++);
        if (index == p->last_divider)
            p->tabs_to_skip = p->spare_tabs;
    }
}

static void print_side(struct path *p, int engine)
{
    struct sheet *s = &p->station[engine];
    struct image *side = engine == AT_FRONT ? &s->front : &s->back;
    const struct leaf *leaf;

    if (!IN_JOB(s))
        return;
    leaf = &p->leaves[s->serial % p->nleaves];
    side->page = engine == AT_FRONT ? leaf->front : leaf->back;
    if (side->page != 0)
        side->set = p->first_set + (int)(s->serial / p->nleaves);
}

static void deliver(struct path *p)
{
    if (p->stapler.count > 0) {
        pile_move(&p->stapler, &p->delivered);
        p->sets_stacked++;
    }
}

/* The finisher doesn't count. It staples whatever it holds when a booklet's last sheet arrives. */
static void finish(struct path *p, const struct sheet *s)
{
    if (s->serial == PURGE) {
        p->wasted[s->tray]++;
        return;
    }
    pile_add(&p->collator, s);
    if (s->serial % p->nleaves == p->nleaves - 1) {
        deliver(p); /* a thin booklet pushes the one before it out early */
        pile_move(&p->collator, &p->stapler);
        p->stapled_at = p->tick + STAPLE_TICKS;
    }
}

void path_step(struct path *p)
{
    int at;

    p->tick++;
    p->delivered.count = 0;
    if (p->tick >= p->stapled_at)
        deliver(p);
    if (p->station[AT_BRIDGE].present)
        finish(p, &p->station[AT_BRIDGE]);

    for (at = AT_BRIDGE; at > AT_FEEDER; at--)
        p->station[at] = p->station[at - 1];
    memset(&p->station[AT_FEEDER], 0, sizeof(struct sheet));

    feed(p);
    print_side(p, AT_FRONT);
    print_side(p, AT_BACK);

    /* A set whose last sheet never came is thrown out when the job ends. */
    if (!engine_busy(p))
        pile_waste(p, &p->collator);
}

/* Only now does the controller learn that the rest of that load's tabs are one further on. */
static void find_second_sheet(struct path *p, int at)
{
    const struct sheet *pair = &p->station[at];
    struct sheet *s;

    p->wasted[pair->tray]++;
    if (pair->tray != TRAY_TAB)
        return;
    for (s = p->station; s < pair; s++)
        if (s->tray == TRAY_TAB && s->load == pair->load)
            s->counted_cut = s->counted_cut % p->ncuts + 1;
    if (p->load == pair->load)
        p->tabs_counted++;
}

int path_jam(struct path *p, int at)
{
    if (at == AT_STAPLER) {
        if (p->stapler.count == 0)
            return 0;
        pile_waste(p, &p->stapler);
    } else if (at == AT_COLLATOR) {
        /* The operator can't reach in here, so the damaged sheet stays on its pile. */
        if (p->collator.count == 0)
            return 0;
        p->collator.sheets[p->collator.count - 1].creased = 1;
    } else {
        if (!p->station[at].present)
            return 0;
        p->wasted[p->station[at].tray]++;
        if (p->station[at].doubled)
            find_second_sheet(p, at);
        p->station[at].present = 0;
    }
    return 1;
}

int path_double(struct path *p)
{
    struct sheet *s = &p->station[AT_FEEDER];

    if (!s->present || s->doubled)
        return 0;
    s->doubled = 1;
    p->pulled[s->tray]++;
    return 1;
}

int path_sense(struct path *p)
{
    return p->station[AT_EXIT].doubled && path_jam(p, AT_EXIT);
}

void path_reload(struct path *p)
{
    long long rest = (p->ncuts - p->pulled[TRAY_TAB] % p->ncuts) % p->ncuts;

    p->pulled[TRAY_TAB] += rest;
    p->wasted[TRAY_TAB] += rest;
    p->load++;
    p->tabs_counted = 0;
}

void path_restart(struct path *p, const struct restart *r)
{
    int at, ahead = 0;

    if (r->dump_collator)
        pile_waste(p, &p->collator);
    for (at = AT_BRIDGE; at >= AT_FEEDER; at--)
        if (IN_JOB(&p->station[at]) && ahead++ >= r->let_through)
            p->station[at].serial = PURGE;
    p->next_serial = r->next_serial;
    p->tabs_to_skip = r->tabs_to_skip;
}
