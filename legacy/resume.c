/*
 * resume.c -- the recovery that the Stet command replaces.
 *
 * This is the baseline for the comparison, so don't mend the three lines marked BLIND SPOT.
 */
#include "resume.h"

#define SAVE_EVERY 2 /* sets, to spare the EEPROM */

static int holds_tab(const struct path *p, int at)
{
    return p->station[at].present && p->station[at].tray == TRAY_TAB;
}

/* Which of this run's sets ends this pile, counting from 1. The pile mustn't be empty. */
static long long set_in(const struct path *p, const struct pile *pile)
{
    return pile->sheets[pile->count - 1].serial / p->nleaves + 1;
}

void resume_watch(struct resume *r, const struct path *p)
{
    long long set;

    /* BLIND SPOT: a sheet counts as done once it's out of the engine, but the bridge can jam too. */
    if (IN_JOB(&p->station[AT_BRIDGE]))
        r->bookmark = p->station[AT_BRIDGE].serial + 1;

    /* BLIND SPOT: a tab that jams in the feeder has left its bank, but never gets here. */
    if (holds_tab(p, AT_ALIGNER))
        r->tabs_seen++;

    if (p->delivered.count > 0) {
        set = set_in(p, &p->delivered);
        /* BLIND SPOT: the sets in between are forgotten. */
        if (set % SAVE_EVERY == 0)
            r->saved_set = set;
    }
}

/* How far into a bank the tab tray should be when this sheet is next. */
static int bank_offset(const struct path *p, long long serial)
{
    int i, dividers = 0, index = (int)(serial % p->nleaves);

    if (index > p->last_divider)
        return 0;
    for (i = 0; i < index; i++)
        if (p->leaves[i].tray == TRAY_TAB)
            dividers++;
    return dividers % p->ncuts;
}

void resume_plan(struct resume *r, const struct path *p, int jammed_at, struct restart *out)
{
    int in_finisher = jammed_at >= AT_COLLATOR;
    long long offset = (r->tabs_seen + holds_tab(p, AT_FEEDER)) % p->ncuts;

    /* A set that's still in the stapler wasn't hit, and will be delivered. */
    if (in_finisher)
        r->bookmark = (p->stapler.count > 0 ? set_in(p, &p->stapler) : r->saved_set) * p->nleaves;

    /* Everything in the engine is flushed, even the sheets that were ahead of the jam. */
    out->dump_collator = in_finisher;
    out->let_through = !in_finisher && IN_JOB(&p->station[AT_BRIDGE]);
    out->next_serial = r->bookmark;
    out->tabs_to_skip = (int)((bank_offset(p, r->bookmark) - offset + p->ncuts) % p->ncuts);
}
