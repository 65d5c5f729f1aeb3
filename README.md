# Silk Across the Clearing

A spider has one spool of silk and a breezy gap between two trees. Cast threads across it, build out from the junctions, and see what the web makes of the moths and beetles at dusk. There are three clearings, and a web has to last three evenings in each.

It's a page of HTML and SVG, written in Stet. Stet's pages are experimental, and this one has only been tried in Chromium.

    stet run --watch    # serves the page, and needs Node 22.15 or later
    stet prove          # proves the claims
    stet test           # runs the tests, some of them in Chromium
    stet release        # writes the site to site/dist

## How to play

- **Cast** by pointing and clicking, or by dragging and letting go. The further you point, the more silk goes out. The dotted line turns green when the cast would stick in the present wind. The second half of a double click doesn't cast, and a held key's repeat doesn't cast, ask for dusk, do or undo a job, or turn reworking on or off.
- **Walk** by picking a ring, and cast from there.
- **Rework** the web by turning on "Rework" and picking a span, which is the silk from a ring to the next ring or to a loose end. "Take up" removes it, and "Tighten" takes out up to two strands. Every four strands put a length back on the spool. "Undo" takes back her last job.
- **Cover the dotted circles,** where the insects will fly through. Dusk comes when you ask for it, or when the spool is empty and no silk is connected to her perch. Either way, it waits for any thread or job.
- A moth is worth 1, a luna moth 3 and a beetle 5. A stay earns stars at 20, 50 and 80.

The sliders and buttons do the same, and so do the keys that "How to play" lists. The browser keeps your best score in each clearing, but not a stay that's under way. It asks before you leave one, though a phone that closes a tab in the background won't.

## Where the brief was silent

The owner has settled these.

- A stay is three evenings. There's one spool, but it's topped up overnight: 10 lengths, and 2 for each point of supper. That's what makes damage worth mending.
- "Connected to the perch" means by silk. The spider doesn't walk on bark, and can't eat a catch that's cut off. If she's cut off herself, she goes back to the perch.
- She casts from the perch or from where a thread has stuck, even if that thread has since gone. A cast that's made while she's walking is paid for at once, and sets out when she gets there. It's lost if a tear sends her home from that ring.
- Only a thread's tip is sticky, and not within three quarters of a length of her. Until it has reached open air, it slips past silk that's within 30° of its course.
- A thread that lands on wood shares any ring that its own would overlap, if it can stretch that far.
- When a thread sticks with silk to spare, at least half of that is lost in the knot, and the rest sags.
- A thread is a chain of strands, two to a length, and each snaps by itself.
- A snap frees the fighting beetle that's nearest along the silk, unless there's an anchor between them.
- A stay isn't saved. Asking before leaving is enough.
- The web goes on moving while the evening's count is shown, and a tear then is added to it.

## The edges, and waiting for dusk

- A tip only sticks where its whole ring would be in the picture. Elsewhere it floats on, and may drift back in. A ring on silk goes on a knot, so a tip that has dipped just under the floor still sticks to the silk on it.
- The web stops 10 units inside each edge of the picture, which is 1100 by 660. Silk rests on the floor there, though a pull or a strong gust drags it along. No edge is an anchor, or sticky. Threads in the air, falling scraps and insects may leave the picture.
- A ring at an edge shows whole. The larger halo that it has under the pointer may be trimmed there, and so may the spider's figure.
- While a thread is in the air or waiting for her, casts, walks and jobs are ignored, but a request for dusk is kept. The line under the picture says so, in place of any other news, until the thread has stuck, missed or been lost.

## Reworking

- Reworking is only on in the afternoon. Nothing is cast while it's on, and a click picks the nearest span that's connected to her perch. The picked span shows the lengths that taking it up would put on the spool, and the silk that would then fall or be cut off.
- "Take up" removes the whole span, and what's left without an anchor falls. "Tighten" takes out two strands, or one, so long as the rest reach between the span's two rings with at most 2% of stretch. If it can't, the line says why.
- Odd strands count toward the next length for the whole stay. Lengths that don't fit on the spool are lost, and silk that misses, snaps or falls gives nothing.
- She does a job at the span's ring that's fewest strands from her perch, or the older in a tie. It's dropped if a tear first sends her home or breaks the span. Until then casts, walks and other jobs are ignored, and a request for dusk is kept. Jobs are ignored while a thread is out.
- While reworking is on, the line keeps its news but gives no advice on casting. The advice is back when reworking is turned off.

These always hold.

- Reworking never makes silk. A stay returns at most one length for every four strands that she has removed.
- Apart from what falls, a job removes only the picked span's silk. It never cuts her off from her perch.
- After any job, no strand is past the limit, nothing hangs without an anchor, and the web is inside the picture.

The owner has settled these too.

- If a tear makes the span's other ring the nearer, she goes there instead. Otherwise the job could cut her off.
- A ring's age counts from when a thread first stuck there, so a new junction on an old thread is a young ring.
- A junction is still a ring when it dangles, so a span that ends at one has no loose end.
- Whether a span has a strand to spare is asked twice: at once, so that she doesn't walk for nothing, and again when she gets there.
- A pick ends when reworking is turned off, when a click is near no span, and when the span is taken up, broken, cut off or divided by a new junction. Picking another span, or turning reworking off, doesn't stop a job.
- While reworking is on, its buttons take the sliders' place. "Next ring" and its keys still walk.
- The evening's count goes beside the picture in a wide window, where the picture moves over and may shrink a little, and under it in a narrow one.
- When the spool is empty no forecast shows, and news of a job or a tear comes before the line's sentence about the spool. What a job brought is still said if dusk falls as it ends.

## Undoing a job

- "Undo", or Z, takes back the last job that she finished, at once and for free. Only that job can be undone, and only once. One that was refused or dropped doesn't count.
- The web hangs as it did just before the job, with any silk that has fallen or snapped since. She's on the ring where she did the job, and its span is picked. The wind carries on.
- The lengths that the job put on the spool come off again, and its strands no longer count toward the next length.
- Picking, walking, and turning reworking off and on don't lose the chance. Dusk ends it, and so does a new stay.
- It only works while reworking is on, and is ignored while she has a thread or a job. With nothing to undo, the button is disabled.

These always hold.

- A job that's undone straight away leaves the same strands, rings, lengths and odd strands as before it, however often that's repeated.
- After an undo she's connected to her perch, no strand is past the limit, and nothing hangs without an anchor.
- An undo never gives back what a cast cost, and never removes a thread that she has cast.

The ticket left these open, and the owner hasn't settled them.

- A thread that sticks after the job ends the chance, since putting the web back would wipe that thread out.
- A cast that misses or is lost stays paid for, and leaves her the chance so long as the spool still holds the lengths that the job gave. If it doesn't, undoing would make silk, so the chance is gone.
- If a job leaves her with an empty spool and no silk at her perch, dusk still falls at once, so that job can't be undone.

## The rules, and what's proved

| Rule | What's proved | Where the proof stops |
|-|-|-|
| Silk is spent in whole lengths, even on a miss (spool, game) | A cast is accepted just when it's afternoon, she has no thread or job, reworking is off and she has enough. It takes exactly its lengths at once, and only casting, sleeping, the end of a job and undoing it change the spool. Dusk comes unasked just when the spool is empty, no silk is at her perch and she has no thread or job. | How much of a stuck thread's spare silk is kept is only tested, and so is what the line says of an empty spool. |
| Silk comes back once a night (spool, game) | Sleeping after the first or second evening gives 10 lengths and 2 for each point of that evening's supper, up to a full spool, and starts the next day. At any other time it does nothing. The figure that's promised beforehand is the same. | That the count shows that figure is only tested. |
| Dusk waits its turn (game) | Asking in the afternoon brings dusk at once if she has no thread or job. Otherwise the request is kept, and dusk falls on the first tick that ends with neither. Asking changes no thread, job, spool or web, and asking again while it's kept, or after the afternoon, changes nothing. Only asking makes a request, and none outlasts its afternoon or is in a new stay. | That the thread goes on to fly just as it would have, and what the line says, are only tested. |
| She casts only from a point connected to her perch (strands, spider, game) | The knot that she casts from is always connected to the perch by silk. A thread only floats while she stands there. It sets out from her, and is spun into the web from that knot to the first hold that it finds. It only misses after floating for 2.8 seconds. | Its direction, its drift and finding a hold are only tested, and so is her return to the perch after hunting. |
| She walks to rings (web, spider, game) | The rings are just the anchors and junctions that are connected to the perch, and a junction is made just where a thread sticks to silk that has no ring. When she's free, a walk is accepted just if it's to a ring, and she heads there along the strands. A tear sends her home when it cuts off her or her goal. Otherwise she keeps that goal, or makes for another ring of her job's span. | Her pace, and that she gets there, are only tested. |
| A strand snaps when its tension passes the limit (web) | No web has a strand that's past the limit, which is a stretch of 12%, to within 0.005%. As the web moves or gains a thread, just those that pass it snap. A new thread is one chain of strands from its origin to its hold. | How the knots move is only tested. That includes their staying finite, which matters, since a length that isn't a number wouldn't count as past the limit. |
| A piece without an anchor falls (strands, springs, web, dusk, game) | Every strand is connected to an anchor. As the web moves or gains a thread, just the strands that a snap leaves without one fall, and the others stay. No catch is left where there's no silk. The anchors are the perch and the spots where threads have stuck to wood, and none ever moves or comes loose. A new one's ring never overlaps that of an anchor with silk that the thread was long enough to reach. | Working out whether a spot is on wood is only tested. |
| The web stays in sight (geometry, springs, web, thread, spider, game) | No knot is ever within 9.5 units of an edge of the picture or beyond it, so no strand is, and no ring is cut off. The spider's position is never outside the picture, even as she walks. The rows above hold on the floor as anywhere else, so it holds up no piece that has no anchor. | A position that isn't a number wouldn't count as outside. That there's none is only tested, and so are how silk lies on the floor, that a web clear of the edges moves as if there were none, that a tip floats on and can stick to silk there, and that a ring at an edge can be picked. |
| Picking costs nothing (span, game) | Reworking is never on outside the afternoon, or in a new stay. Turning it on or off, and picking, change nothing else. What's picked is always a whole span that's connected to her perch. The warning is just the silk that would fall, and just the silk that she could no longer reach. | Finding the spans is only tested: that none is missed, which is nearest or next, and that a pick outlasts a tightening or a tear elsewhere. So is what's lit and marked. |
| Reworking never makes silk (spool, game) | The strands in the web, in the air and removed by her are never more than were paid for. Just the strands that a job removes are counted, unless it's undone, and the count is kept overnight and starts at 0. Each fourth one puts a length on the spool if it fits, so a stay returns at most one for every four. | That the page shows and says those figures is only tested. |
| A job removes only its span, and never cuts her off (span, slack, web, job, game) | Taking up removes the span, and of the rest just what's left without an anchor. Tightening takes two strands, or else one, just if the span has no loose end and the rest would reach with 2% of stretch. It leaves every other strand, moves only that span's bends and cuts off no ring. After either she's still connected to her perch, nothing hangs without an anchor and the web is in sight. | That no strand is past the limit after tightening is checked on every call. How a tightened span lies is only tested. |
| She walks to a job (web, game) | A job is accepted just when she's free, a span is picked, and it has a strand to spare if it's to be tightened. She heads for one of its rings, and the job ends on the tick that she gets there. Until then casts, walks and other jobs change nothing. It's dropped, with nothing gained, if a tear sends her home or its span is no longer whole, and never without a tear. | That her ring is the nearest, or the older in a tie, is only tested, and so is that any other tear leaves her the job. |
| An undo takes back just her last job (checkpoint, spool, game) | It works just when she's free, reworking is on, there's a job to undo and the spool still holds its lengths. Otherwise it changes nothing. The web and she are then just as they were before the job, its span is picked, its lengths and strands are off the spool, and there's nothing more to undo. Nothing else changes. So a job that's undone straight away leaves the same web and spool. An undo never adds to the spool, refunds a cast or leaves fewer strands, and the rows above hold after it, so she's connected to her perch, no strand is past the limit and nothing hangs without an anchor. Only a job that removes silk becomes the last. Picking, walking, turning reworking on or off and tears keep the chance. Dusk and a thread that sticks end it, and a new stay has none. | That she can still undo after a miss is only tested, and so are the button, the key and what the line says. |
| Only a connected catch is supper, and it counts once (dusk, game) | An insect is only eaten when it's tired, and stuck on the knot where she stands, which is connected to the perch. One that has flown, dropped or been eaten stays so. Supper is 1, 3 or 5 for each that was eaten, and sleeping leaves the total as it was. Until she sleeps, a catch that isn't eaten stays as long as its silk does, unless it's a fighting beetle and a strand snaps. Night doesn't fall on a catch that she could reach. | Which insects are caught, when they tire and which beetle breaks free are only tested, and so is that she gets round to each and the evening ends. |

The proofs are about calls that return, so they don't rule out a panic or an endless loop. Some also assume that looking up a knot's position, a strand's tension, or a span's knots, spare strands or the rest of its web returns. No proof says what the page draws, or what a press asks the game to do.

**Checked at run time:** an index or a sum that the compiler can't show to be safe, that a clearing's perch is in the picture, that a route can always take its next step, that a span's nearest knot is a ring, and that tightening overloads no strand. Each panics if it fails.

**Only tested:** the last column above, the forecast, the stars and records, the controls, that the line keeps advice on casting back, and the figures and strands that the page shows. A slack thread is compared with a catenary, and its breaking load with one worked out by hand. Random throws, jobs and undos are played through all three evenings, on torn webs too, under a referee that works out the rules for itself (random_play.tests). A robot plays each clearing as a rough check of its difficulty.

**Neither:** the scenery was only looked at, and nobody has listened to the sound.

## The code

It's all in site/src.

| Part | Files |
|-|-|
| Rules, with no vars or views | `game` ties together `spool`, `web` (on `strands` and `springs`), `span`, `slack`, `job`, `checkpoint`, `thread`, `spider`, `dusk`, `insect` and `clearing` |
| State | `play` has the game and its clock, and `aiming` the pointer. `presses`, `records` and `sound` are beside them |
| Views | `app` lays out `scenery`, `board`, `picked`, `gauges`, `controls`, `report`, `chooser` and `help` |

The page uses Stet's look, icons, dialog, shortcuts and tooltips. It leaves out toasts, since news comes every few seconds and suits one line under the picture; extra/data_table, since the evening's count is a few labeled figures with nothing to sort; and extra/zoomable, since dragging and the arrow keys already aim.
