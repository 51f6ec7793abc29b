/*
 * path.h -- paper path and sheet tracking for a two-engine printer with a finisher.
 *
 *   feeder - aligner - front - inverter - back - exit - bridge -+- collator - stapler - stack
 *                                                               +- purge tray
 *
 * Each station up to the bridge holds one sheet, and every sheet moves on by one at each tick.
 */
#ifndef PATH_H
#define PATH_H

enum {
    AT_FEEDER, AT_ALIGNER, AT_FRONT, AT_INVERTER, AT_BACK, AT_EXIT, AT_BRIDGE,
    AT_COLLATOR, AT_STAPLER
};
#define NSTATIONS (AT_BRIDGE + 1)

enum { TRAY_PLAIN, TRAY_COVER, TRAY_TAB, NTRAYS };

/* The sheets of a job are numbered from 0, through all its sets. This one goes to the purge tray. */
#define PURGE (-1LL)

/* One sheet of the booklet, as the job asks for it. Page 0 is a blank side. */
struct leaf {
    int tray;
    int front, back;
};

struct image {
    int set, page; /* both 0 until the side is printed */
};

/* The piles hold one of these for each sheet of a booklet, so the fields leave little padding. */
struct sheet {
    char present, creased;
    char doubled; /* a second sheet is stuck to it, which no recovery may be told */
    int tray;
    long long serial;
    int cut;         /* the tab's position, from 1, if this is tab stock */
    int counted_cut; /* the position that the controller takes it to have */
    long long load;  /* the tab tray's, when this was pulled */
    struct image front, back;
};

/* Whether a station holds a sheet that is bound for a booklet. */
#define IN_JOB(s) ((s)->present && (s)->serial != PURGE)

struct pile {
    struct sheet *sheets;
    long long count, room;
};

struct path {
    struct leaf *leaves;
    int nleaves, nsets, ncuts;
    int first_set;    /* the number that's printed on the first of the nsets */
    int last_divider; /* its index in leaves, or -1 */
    int spare_tabs;   /* what each set leaves of its last bank */

    long long tick;
    long long next_serial;
    int tabs_to_skip; /* purged just before the next divider, or else when the job ends */

    struct sheet station[NSTATIONS];
    struct pile collator, stapler;
    long long stapled_at;  /* the tick at which the stapler will be done */
    struct pile delivered; /* the set that reached the stack in the latest tick, if one did */
    long long sets_stacked;

    long long pulled[NTRAYS], wasted[NTRAYS]; /* both include the tabs that a reload throws away */
    long long load;         /* how many times the tab tray has been reloaded */
    long long tabs_counted; /* those of this load that the controller knows to have gone */
};

/* How to carry on after a jam. */
struct restart {
    int dump_collator;
    int let_through; /* how many of the job's leading sheets go on; the rest are purged */
    long long next_serial;
    int tabs_to_skip;
};

/* Takes over leaves, which must come from malloc. */
void path_open(struct path *p, struct leaf *leaves, int nleaves, int first_set, int nsets,
               int ncuts);
void path_close(struct path *p);

int path_busy(const struct path *p);
void path_step(struct path *p);

/* Jams the paper at one place. Returns 0, and does nothing, if there is none. */
int path_jam(struct path *p, int at);

/*
 * Makes this tick's pull drag a second sheet along. Call it before the tick's jams and reloads.
 * Returns 0, and does nothing, unless the feeder holds a single sheet.
 */
int path_double(struct path *p);

/* Reads the exit's sensor. Returns 1 if it found a pair, which is then destroyed. */
int path_sense(struct path *p);

/* Throws away the rest of any part-used bank of tabs. */
void path_reload(struct path *p);

void path_restart(struct path *p, const struct restart *r);

#endif
