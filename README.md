# Silk Across the Clearing

A spider has one spool of silk and a breezy gap between two trees. Cast threads across it, build out from the junctions, and see what the web makes of the moths and beetles at dusk. There are three clearings, and a web has to last three evenings in each.

It's a page of HTML and SVG, written in Stet. Stet's pages are experimental, and this one has only been tried in Chromium. A light high-contrast theme isn't promised: the sky is white there, and the silk can hardly be seen.

    stet run --watch    # serves the page, and needs Node 22.15 or later
    stet prove          # proves the claims
    stet test           # runs the tests, some of them in Chromium
    stet release        # writes the site to site/dist

## How to play

- **Cast** by pointing and clicking, or by dragging and letting go. The further you point, the more silk goes out. The dotted line turns green when the cast would stick in the present wind. A held key's repeat doesn't cast, ask for dusk, do or undo a job, or turn reworking on or off.
- **Walk** by picking a ring, and cast from there.
- **Rework** the web by turning on "Rework" and picking a span, which is the silk from a ring to the next ring or to a loose end. "Take up" removes it, and "Tighten" takes out up to two strands. Every four strands put a length back on the spool. "Undo" takes back her last job.
- **Cover the dotted circles,** where the insects will fly through. Dusk comes when you ask for it, or when the spool is empty, no silk is connected to her perch and there's no job to undo. Either way, it waits for any thread or job.
- A moth is worth 1, a luna moth 3 and a beetle 5. A stay earns stars at 20, 50 and 80.

The sliders and buttons do the same, and so do the keys that "How to play" lists. The browser keeps your best score in each clearing, but not a stay that's under way. It asks before you leave one, though a phone that closes a tab in the background won't.

## Where the brief was silent

The owner has settled these.

- A stay is three evenings. There's one spool, but it's topped up overnight: 10 lengths, and 2 for each point of supper. That's what makes damage worth mending.
- "Connected to the perch" means by silk. The spider doesn't walk on bark, and can't eat a catch that's cut off. If she's cut off herself, she goes back to the perch.
- She casts from the perch or from where a thread has stuck, even if that thread has since gone. A cast that's made while she's walking is paid for at once, and sets out when she gets there. It's lost if a tear sends her home from that ring.
- Only a thread's tip is sticky, and not within three quarters of a length of her. Until it has reached open air, it slips past silk that's within 30° of its course.
- A thread that lands on wood shares any ring that its own would overlap, whether an anchor's or a junction's, if it can stretch that far. Of several, it takes the one nearest its tip. A ring that's cut off counts too, and rings that only sway together later stay apart.
- When a thread sticks with silk to spare, at least half of that is lost in the knot, and the rest sags.
- A thread is a chain of strands, two to a length, and each snaps by itself.
- A snap frees the fighting beetle that's nearest along the silk, unless there's an anchor between them.
- A stay isn't saved. Asking before leaving is enough.
- The web goes on moving while the evening's count is shown, and a tear then is added to it.

## Clicks

- A click does what the picture shows at that moment, also after keys have changed the aim. It walks to the lit ring for free, or else makes the dotted line's cast. If neither shows, as when a tear has cut off the lit ring, it does nothing.
- The picture doesn't follow a pointer that's at rest. So a lit ring stays lit as it sways away, and after it has been clicked. Moving the pointer or changing the aim puts it out, and so do C, R and Escape.
- C casts the aim that the sliders show, even while a ring is lit and no dotted line shows.
- A mouse that slips by less than 4 pixels while its button is down has clicked, and not dragged. A finger or a pen aims where it lands.
- The second half of a double click or tap doesn't cast, on the picture or on "Cast". That's a press within half a second of the last, and within 24 pixels of it or on "Cast" again. The other buttons take both halves.

This always holds.

- A click never spends silk except on the cast that the picture showed, and a double click never casts twice.

## Small windows

- In the afternoon, the whole picture, the silk that's left, the line and the controls show together without scrolling. The picture keeps its shape, and nothing covers it.
- On a phone on its side, the line is under the picture, and the figures and the controls are beside it. The picture has at least half of the window's width, unless the window is about three times as wide as it's high. The evening's count goes above the controls, and may need scrolling.

## The edges, and waiting for dusk

- A tip only sticks where its whole ring would be in the picture. Elsewhere it floats on, and may drift back in. A ring on silk goes on a knot, so a tip that has dipped just under the floor still sticks to the silk on it.
- The web stops 10 units inside each edge of the picture, which is 1100 by 660. Silk rests on the floor there, though a pull or a strong gust drags it along. No edge is an anchor, or sticky. Threads in the air, falling scraps and insects may leave the picture.
- A ring at an edge shows whole. The larger halo that it has under the pointer may be trimmed there, and so may the spider's figure.
- While a thread is in the air or waiting for her, casts, walks and jobs are ignored, but a request for dusk is kept. The line under the picture says so, in place of any other news, until the thread has stuck, missed or been lost.

## Reworking

- Reworking is only on in the afternoon. Nothing is cast while it's on, and a click picks the nearest span that's connected to her perch. The picked span shows the lengths that taking it up would put on the spool, and the silk that would then fall or be cut off.
- "Take up" removes the whole span, and what's left without an anchor falls. "Tighten" takes out two strands, or one, so long as the rest reach between the span's two rings with at most 2% of stretch. If it can't, the line says why.
- Odd strands count toward the next length for the whole stay. Lengths that don't fit on the spool are lost, and silk that misses, snaps or falls gives nothing.
- She does a job at the span's ring that's fewest strands from her perch, or the older in a tie. It's dropped if a tear first sends her home or breaks the span. Until then casts, walks and other jobs are ignored, and a request for dusk is kept. Jobs are ignored while a thread is out.
- While reworking is on, the line keeps its news but gives no advice on casting. The advice is back when reworking is turned off.

These always hold.

- Reworking never makes silk. A stay returns at most one length for every four strands that she has removed.
- Apart from what falls, a job removes only the picked span's silk. It never cuts her off from her perch.
- After any job, no strand is past the limit, nothing hangs without an anchor, and the web is inside the picture.

The owner has settled these too.

- If a tear makes the span's other ring the nearer, she goes there instead. Otherwise the job could cut her off.
- A ring's age counts from when a thread first stuck there, so a new junction on an old thread is a young ring.
- A junction is still a ring when it dangles, so a span that ends at one has no loose end.
- Whether a span has a strand to spare is asked twice: at once, so that she doesn't walk for nothing, and again when she gets there.
- A pick ends when reworking is turned off, when a click is near no span, and when the span is taken up, broken, cut off or divided by a new junction. Picking another span, or turning reworking off, doesn't stop a job.
- While reworking is on, its buttons take the sliders' place. "Next ring" and its keys still walk.
- The evening's count goes beside the picture in a wide window, where the picture moves over and may shrink a little, and under it in a narrow one that isn't a phone on its side.
- When the spool is empty no forecast shows, and news of a job or a tear comes before the line's sentence about the spool. What a job brought is still said if dusk falls as it ends.

## Undoing a job

- "Undo", or Z, takes back the last job that she finished, at once and for free. Only that job can be undone, and only once. One that was refused or dropped doesn't count.
- The web hangs as it did just before the job, with any silk that has fallen or snapped since. She's on the ring where she did the job, and its span is picked. The wind carries on.
- The lengths that the job put on the spool come off again, and its strands no longer count toward the next length.
- Picking, walking, and turning reworking off and on don't lose the chance. Dusk ends it, and so does a new stay.
- With an empty spool and no silk at her perch, the afternoon goes on so long as there's a job to undo. The line then says "The spool is empty. Undo her last job, or wait for dusk." Dusk that's asked for doesn't wait for an undo, even if it's asked for during the job.
- It only works while reworking is on, and is ignored while she has a thread or a job. With nothing to undo, the button is disabled.

These always hold.

- A job that's undone straight away leaves the same strands, rings, lengths and odd strands as before it, however often that's repeated.
- After an undo she's connected to her perch, no strand is past the limit, and nothing hangs without an anchor.
- An undo never gives back what a cast cost, and never removes a thread that she has cast.
- Dusk never comes unasked while she has a job to undo.

The owner has settled these too.

- A thread that sticks after the job ends the chance, since putting the web back would wipe that thread out.
- A cast that misses or is lost stays paid for, and leaves her the chance so long as the spool still holds the lengths that the job gave. If it doesn't, undoing would make silk, so the chance is gone.

## The rules, and what's proved

Below, she's *free* when it's afternoon and she has no thread or job. A *knot* is the end of a strand, and an *anchor* is the perch or a spot where a thread has stuck to wood. The names in parentheses are the files that have the claims.

| Rule | What's proved | What's only tested |
|-|-|-|
| Silk is spent in whole lengths, even on a miss (spool, game) | She can cast just when she's free, reworking is off and she has enough silk. A cast takes exactly its lengths, at once. Only a cast, a night's sleep, a job or an undo changes the spool. | How much of a stuck thread's spare silk is kept. |
| Silk comes back once a night (spool, game) | After the first and second evenings she gains 10 lengths, and 2 for each point of that evening's supper, up to a full spool. That's the figure that is promised beforehand. | |
| Dusk waits its turn (game) | When dusk is asked for, it falls at once if she's free, and otherwise as soon as she is. Asking costs her nothing, asking twice is the same as once, and no request carries over to another day or stay. Dusk comes unasked just when she's free, the spool is empty, no silk is at her perch and there's no job to undo. | That a thread flies on just as it would have. |
| She casts only from a point connected to her perch (strands, spider, game) | Silk always joins the point that she casts from to her perch. A thread sets out from her, floats only while she stands there, and is tied to the first hold that it finds. It only misses after 2.8 seconds. | Its direction, its drift and finding a hold. That she goes home after hunting. |
| She walks to rings (web, spider, game) | The rings are the anchors and junctions that are connected to her perch. A junction is made just where a thread sticks to silk that has no ring. When she's free she can set out for any ring, and nowhere else, and she keeps to the silk. A tear sends her home just if it cuts off her or her ring. | Her pace, and that she gets there. |
| A strand snaps when its tension passes the limit (web) | No strand is ever stretched past 12%, to within 0.005%. As the web moves or gains a thread, just the strands that pass that limit snap. A new thread is one chain of strands from her ring to its hold. | How the web moves. |
| A piece without an anchor falls (strands, springs, web, dusk, game) | Every strand is connected to an anchor. After a snap, just the silk that's left without one falls, and no catch is left in the air. Anchors are on wood, and never move or come loose. | Whether a spot is on wood. |
| A thread that lands on wood shares a ring that its own would overlap (thread, game) | A thread never makes a ring on wood that overlaps an anchor's or a junction's, if that one has silk and the thread could reach it by stretching a tenth. It's tied to the one of those that's nearest its tip. | Whether a spot is on wood. That the thread stays whole. |
| The web stays in sight (geometry, springs, web, thread, spider, game) | Every knot stays at least 9.5 units inside the picture, so all of the web and its rings show. She never leaves the picture. The floor isn't an anchor. | How silk lies on the floor, and that a tip can stick to it there. That the edges affect nothing else. |
| Picking costs nothing (span, game) | Reworking is only on in the afternoon, and is off in a new stay. Turning it on or off, and picking, change nothing else. What's picked is connected to her perch. The warning lists just the silk that would fall or be cut off. | Which span is nearest or next, and that a pick outlasts a tightening or a tear elsewhere. |
| Reworking never makes silk (spool, game) | The silk in the web, in the air and removed by her is never more than she paid for. Every fourth strand that her jobs remove puts a length on the spool, if it fits. That count starts at 0 and is kept overnight, and it leaves out silk that falls and jobs that are undone. | |
| A job removes only its span, and never cuts her off (span, slack, web, job, game) | Taking up removes the span, and whatever that leaves without an anchor. Tightening takes out two strands, or else one, just if the span has no loose end and the rest would reach with 2% of stretch. It moves no other silk, and cuts off no ring. After either job she's still connected to her perch. | How a tightened span lies. |
| She walks to a job (web, game) | She takes a job just when she's free and a span is picked, which for tightening must have a strand to spare. She heads for one of its rings, and the job ends as she gets there. Meanwhile casts, walks and other jobs are ignored. A tear that sends her home or breaks the span drops the job, with nothing gained. | That she goes to the nearer ring, or the older in a tie. That other tears leave her the job. |
| An undo takes back just her last job (checkpoint, spool, game) | It works just when she's free, reworking is on, there's a job to undo and the spool still holds that job's lengths. She and the web go back to how they were, the span is picked, and the job's lengths and strands come off the spool. Nothing else changes, and the other rules still hold. So a job that's undone straight away leaves the same web and spool. An undo never adds to the spool, refunds a cast or leaves fewer strands. | |
| She has one chance to undo (game) | Only a job that removes silk can be undone, and only once. Picking, walking, turning reworking on or off and tears keep the chance. Dusk or a thread that sticks ends it, and a new stay has none. | That she keeps it after a miss. |
| Only a connected catch is supper, and it counts once (dusk, game) | She only eats a tired insect that's stuck where she stands. Each is worth 1, 3 or 5, and counts once. Until she sleeps, a catch that isn't eaten stays as long as its silk does, unless it's a fighting beetle and a strand snaps. Her hunt doesn't end while there's a catch that she could reach. | Which insects are caught, when they tire and which beetle breaks free. That she gets round to each, and the evening ends. |

Several rules share these gaps.

- **The steps are proved one at a time.** Many times a second, the game moves the web, the spider, her thread and the insects. How those steps are put together is only partly proved. So it's only tested that nothing else loses her a thread or a job, sends her home, or brings night while there's a catch to eat.
- **What counts as a span is only tested.** That includes its being whole, whether it has a loose end, and that none is missed. The proofs take the code's word for these.
- **The page is only tested.** No proof says what it draws or says, or what a press asks the game to do. That covers clicks and double clicks, the layout, the forecast, the figures, the line under the picture, the stars and the records.
- **That positions stay numbers is only tested.** One that wasn't a number wouldn't count as past the limit, or as outside the picture.
- **No proof rules out a panic or an endless loop.** Some also assume that the helpers that their claims call, such as looking up a knot, return.

**Checked on every call,** with a panic if it fails: that tightening stretches no strand past the limit, that a clearing's perch is in the picture, that a route can take its next step, that a span's nearest knot is a ring, and any index or sum that the compiler can't show to be safe.

**The tests** compare a slack thread with a catenary, and its breaking load with one worked out by hand. They play random throws, jobs and undos through all three evenings, on torn webs too, under a referee that works out the rules for itself (random_play.tests). On the page, they check each click against the picture after random moves, keys and waits (clicking.tests), and measure the layout in windows from 568 by 320 up (layout.tests). A robot plays each clearing as a rough check of its difficulty.

**Neither proved nor tested:** the scenery was only looked at, nobody has listened to the sound, and no pen has been tried.

## The code

It's all in site/src.

| Part | Files |
|-|-|
| Rules, with no vars or views | `game` ties together `spool`, `web` (on `strands` and `springs`), `span`, `slack`, `job`, `checkpoint`, `thread`, `spider`, `dusk`, `insect` and `clearing` |
| State | `play` has the game and its clock, and `aiming` the pointer. `presses`, `records` and `sound` are beside them |
| Views | `app` lays out `scenery`, `board`, `picked`, `gauges`, `controls`, `report`, `chooser` and `help` |

The page uses Stet's look, icons, dialog, shortcuts and tooltips. It leaves out toasts, since news comes every few seconds and suits one line under the picture; extra/data_table, since the evening's count is a few labeled figures with nothing to sort; and extra/zoomable, since dragging and the arrow keys already aim.
