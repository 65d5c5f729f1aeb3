# Reviews

## 2027-01-08, after "Let me undo her last job"

One bug was found, and it's a small one. Undo did what its ticket asks in everything that was tried.

### Bug: a thread that lands on wood doesn't share a junction's ring there

**Input.** In a fresh stay in Hazel Gap, let each thread come down, and wait about 4 seconds between casts.

1. Cast at 124° with 9 lengths, which sticks to the bough above.
2. Cast at 180° with 2, which sticks to that thread. The new junction hangs in front of the perch's bough.
3. Press P to walk to the upper ring, and cast at -70° with 6. It lands on the bough, at the junction's ring.

**The right answer.** The thread is tied to the junction, and there are still three rings. README gives this as settled: "A thread that lands on wood shares any ring that its own would overlap, if it can stretch that far." The junction is 140 units from her, and the thread is 240 long.

**What it did.** It made a fourth ring on top of the junction's, so the threads look joined and aren't. A ring is 16 units across, and in ten runs that began at different times the two were 2 to 13 apart as the thread stuck. Turn reworking on and press S twice: the bar says "7 strands, 1 length" and "9 strands would be cut off", though those 9 seem to end at a ring that she can reach another way. In random play this happened to 16 of the 7,610 threads that stuck, and in all three clearings.

### For the owner to decide

README names both of these as unsettled, and each can hurt a player.

- **A job can end the afternoon with no warning, and then can't be undone.** In Hazel Gap, cast at -158° with 1, walk to that ring, and cast at 2° with 15. Walk home, and cast at 48° until the spool is empty. The line says "Take up some silk, or wait for dusk." Take up the span of 2 strands. The bar warns that 27 strands would be cut off, but not that dusk would fall. It fell at once, Z did nothing, and the evening ended with no supper and 3 catches out of reach. Should dusk wait while there's a job to undo?
- **Any thread that sticks ends the chance to undo,** however little it has to do with the job. Follow the ticket's case 4 until the span is taken up, and then cast at -158° with 1. "Undo" is disabled, and the 7 strands stay cut off. The help says so, but the ticket lists only dusk and a new stay as ending the chance.

### What else was tried, with no fault found

- **In Chromium, on the built page:** whole stays by mouse, keys and touch. Jobs and undos were done twice, with an empty spool, after a miss and with the help open. Enter was held on "Cast", "Tighten" and "Rework", and keys were pressed with Ctrl and in capitals. The reworking buttons showed beside a warning in seven windows, from 360 by 640 to 1366 by 650.
- **Records:** one outlasted a reload, and the game went on with storage that was blocked, full or cut short.
- **On the rules:** 450 stays of random casts, walks, jobs and undos, which often didn't wait for her to finish. They had 4,363 jobs and 2,471 undos. Nothing panicked, left the picture or was left out of the spans, and every dusk ended within 23 seconds.
- **The claims:** six slips were planted in a copy, and all 251 claims still proved. Four had a tick drop her thread, drop her job, send her home or end the evening early, and two changed what counts as a whole span or a loose end. README now says that those parts aren't proved.

Not tried: other browsers, the sound, a tear during a job (none came up in random play), and webs of more than 205 strands, at which the page still drew 60 frames a second.
