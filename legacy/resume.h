/* resume.h -- the controller's own jam recovery, which remembers where to resume. */
#ifndef RESUME_H
#define RESUME_H

#include "path.h"

/* All zero at the start of a job. */
struct resume {
    long long bookmark;  /* the serial after the last sheet to leave the engine */
    long long saved_set; /* the last delivered set that was written to the EEPROM */
    long long tabs_seen; /* by the aligner's edge sensor */
};

/* Reads the sensors. Call it after every path_step. */
void resume_watch(struct resume *r, const struct path *p);
void resume_plan(struct resume *r, const struct path *p, int jammed_at, struct restart *out);

#endif
