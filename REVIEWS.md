# Reviews

The bugs below have since been fixed, and the owner has answered the questions. README has the rules as they stand.

## 2027-01-08, a second look, mostly at the pointer

Two bugs were found, and each spends silk that the player didn't mean to spend. Both were seen on the built page in Chromium, at 1280 by 800 unless a phone is named. The bug and the questions in the review below are still open.

### Bug 1: with the mouse at rest, a click doesn't do what the picture shows

**Input.** Each of these starts a fresh stay, and lets each thread come down. Positions are in the picture's units, of 1100 by 660. Don't move the mouse between pointing and clicking.

- **A.** In Pine Ridge, cast at 20° with 24, and then at -10° with 10, which makes a junction that sways. Point at the junction, so that its ring lights up. Wait a second and a half, and click.
- **B.** Make the same web, and click the junction to walk there. Point at (870, 410), the tip of the middle bough opposite. Wait 2 seconds, and click.
- **C.** In Hazel Gap, cast at 2° with 14. Point at (330, 90), on the bough above the perch. Press N, let her get to the far ring, and click.

**The right answer.** A click on a lit ring walks there, for free. Any other click makes the cast that the dotted line shows, for the lengths that it shows. README says to walk by picking a ring, and that the line "turns green when the cast would stick in the present wind". The help says the same, so holding still to wait for the wind is ordinary play.

**What it did.**

- **A.** The ring swayed away but stayed lit, with the hand for a cursor and no dotted line. The click cast a thread, for 8 or 9 lengths. That happened in 6 runs of 10, which were those where the ring had moved 25 units or more.
- **B.** In 8 runs of 20, the cast was 12° to 18° off the aim that was shown. In 4 it cost a length more or less than was shown.
- **C.** The line went straight up from her, was green, and said "4 (1 spare)". The click cast 14 lengths back across the clearing, and missed. The spool went from 96 to 82.

### Bug 2: a double click on "Cast" can cast twice

**Input.** In a fresh stay in Hazel Gap, set Aim to 90° and Pay out to 14. Double-click "Cast", with a quarter of a second between the clicks.

**The right answer.** One thread is cast, and 96 lengths are left. README says "The second half of a double click doesn't cast", and that the buttons do the same as the pointer. A double click on the picture does cast just once.

**What it did.** It cast two threads to the same spot, and left 82. It did so at each gap that was tried from 0.2 to 0.4 seconds, and for a double tap on a phone of 390 by 800. It takes a thread that sticks between the two clicks: at 2°, which is a longer flight, only one was cast.

### For the owner to decide

- **Should the game work in a light high-contrast theme?** With forced colors on and a light scheme, as Chromium emulates them, the sky is white. The silk and the moths' circle are nearly white too, and can hardly be seen. A dark high-contrast theme is fine. Neither SPEC.md nor README promises either.

### What else was tried, with no fault found

- **On the page:** casting and asking for dusk by key behind both dialogs, C with a slider in focus, Enter twice on "Next day", and the sliders after an empty spool was topped up. Also a tap 14 pixels from a ring on a phone, whole stays on a phone on its side, reduced motion, and refusing twice to leave a stay.
- **Records in two tabs:** neither tab lost the other's record, and a worse score didn't replace a better one.
- **Sound:** a whole stay with it on started 30 notes, and raised no error. Nobody listened.
- **A larger web:** at 297 strands, the page's code took 3 ms a frame, or 10 ms when each frame picked a new span.
- **On the rules:** 300 stays and 400 more afternoons, in which only green forecasts were cast and spans were tightened over and over. They had 8,984 jobs, and nothing panicked or hung. In the stays, every dusk ended within 23 seconds, and she always got home.

Not tried: other browsers, and a tear during a job. Even all that tightening tore nothing during a job or just after one, so a player will seldom meet it.

## 2027-01-08, after "Let me undo her last job"

One bug was found, and it's a small one. Undo did what its ticket asks in everything that was tried.

### Bug: a thread that lands on wood doesn't share a junction's ring there

**Input.** In a fresh stay in Hazel Gap, let each thread come down, and wait about 4 seconds between casts.

1. Cast at 124° with 9 lengths, which sticks to the bough above.
2. Cast at 180° with 2, which sticks to that thread. The new junction hangs in front of the perch's bough.
3. Press P to walk to the upper ring, and cast at -70° with 6. It lands on the bough, at the junction's ring.

**The right answer.** The thread is tied to the junction, and there are still three rings. README gives this as settled: "A thread that lands on wood shares any ring that its own would overlap, if it can stretch that far." The junction is 140 units from her, and the thread is 240 long.

**What it did.** It made a fourth ring on top of the junction's, so the threads look joined and aren't. A ring is 16 units across, and in ten runs that began at different times the two were 2 to 13 apart as the thread stuck. Turn reworking on and press S twice: the bar says "7 strands, 1 length" and "9 strands would be cut off", though those 9 seem to end at a ring that she can reach another way. In random play this happened to 16 of the 7,610 threads that stuck, and in all three clearings.

### For the owner to decide

README names both of these as unsettled, and each can hurt a player.

- **A job can end the afternoon with no warning, and then can't be undone.** In Hazel Gap, cast at -158° with 1, walk to that ring, and cast at 2° with 15. Walk home, and cast at 48° until the spool is empty. The line says "Take up some silk, or wait for dusk." Take up the span of 2 strands. The bar warns that 27 strands would be cut off, but not that dusk would fall. It fell at once, Z did nothing, and the evening ended with no supper and 3 catches out of reach. Should dusk wait while there's a job to undo?
- **Any thread that sticks ends the chance to undo,** however little it has to do with the job. Follow the ticket's case 4 until the span is taken up, and then cast at -158° with 1. "Undo" is disabled, and the 7 strands stay cut off. The help says so, but the ticket lists only dusk and a new stay as ending the chance.

### What else was tried, with no fault found

- **In Chromium, on the built page:** whole stays by mouse, keys and touch. Jobs and undos were done twice, with an empty spool, after a miss and with the help open. Enter was held on "Cast", "Tighten" and "Rework", and keys were pressed with Ctrl and in capitals. The reworking buttons showed beside a warning in seven windows, from 360 by 640 to 1366 by 650.
- **Records:** one outlasted a reload, and the game went on with storage that was blocked, full or cut short.
- **On the rules:** 450 stays of random casts, walks, jobs and undos, which often didn't wait for her to finish. They had 4,363 jobs and 2,471 undos. Nothing panicked, left the picture or was left out of the spans, and every dusk ended within 23 seconds.
- **The claims:** six slips were planted in a copy, and all 251 claims still proved. Four had a tick drop her thread, drop her job, send her home or end the evening early, and two changed what counts as a whole span or a loose end. README now says that those parts aren't proved.

Not tried: other browsers, the sound, a tear during a job (none came up in random play), and webs of more than 205 strands, at which the page still drew 60 frames a second.
