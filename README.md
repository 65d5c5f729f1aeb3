# Silk Across the Clearing

This is a game for the browser. A spider has one spool of silk and a breezy gap between two trees. You cast her threads across it, build out from where they stick, and see what the web makes of the moths and beetles at dusk. The goal is to catch as much supper as you can in three evenings, in each of three clearings.

## Starting it

The game is a page of HTML and SVG, written in Stet. You need Stet, and Node 22.15 or later. Run this in the project's folder, and open the address that it prints.

    stet run --watch

Stet's pages are experimental, and this one has only been tried in Chromium. A light high-contrast theme isn't promised: the sky is white there, and the silk can hardly be seen.

## A first afternoon

The game opens in Hazel Gap, with the spider on her perch and 110 lengths of silk. The dotted circles show where the insects will fly through, so try to cover them. Use the controls, and let each thread stick before you go on.

1. Set "Aim" to 2° and "Pay out" to 14, and press "Cast". The thread crosses to the far tree and leaves a ring there. The line under the picture says "Stuck fast.", and 96 lengths are left.
2. Cast 15 lengths at -20°, and 15 more at -28°. The wind decides just where they stick, and 66 lengths are left.
3. Press "Next ring", and she walks out along the silk. Cast 8 lengths from there at -150°, which leaves 58.
4. Press "Wait for dusk". The insects come, she eats what she can get to, and the evening is counted up.
5. Press "Next day". The web is as the evening left it, the spool has been topped up, and the swarms have moved.

You can also point and click to cast, or click a ring to walk there. The "How to play" button lists the keys.

## The rules

These words are used throughout.

- A *stay* is three days in one clearing. Each has an afternoon for spinning, a dusk and a night.
- A *thread* is one cast. Once it sticks it's a chain of *strands*, two to a length, and a *knot* is the end of a strand.
- An *anchor* is the perch, or a spot where a thread has stuck to wood. A *junction* is where a thread has stuck to silk. Both are *rings*, and a junction is still one when it dangles.
- Silk or a ring is *connected* if silk leads to it from the perch, and otherwise it's *cut off*. She doesn't walk on bark. Only connected rings are drawn.
- A *span* is the silk from a ring to the next ring, or to a loose end. A *job* is taking up a span or tightening it.
- She's *free* when it's afternoon and she has no thread out and no job.

### What always holds

- Silk is spent in whole lengths, even on a cast that misses.
- She only casts from a point that's connected to her perch.
- No strand is past the limit of 12% of stretch. Each strand that passes it snaps by itself.
- Nothing hangs without an anchor. A piece that's left without one falls.
- The web stays inside the picture.
- Reworking never makes silk. A stay returns at most one length for every four strands that she has removed.
- Apart from what falls, a job removes only its own span's silk. Neither a job nor an undo cuts her off from her perch.
- A job that's undone straight away leaves the same strands, rings, lengths and odd strands as before it, however often that's repeated.
- An undo never gives back what a cast cost, and never removes a thread that she has cast.
- Dusk never comes unasked while she has a job to undo.
- A click never spends silk except on the cast that the picture showed, and a double click never casts twice.

### Walking and casting

- She can walk, cast or start a job only when she's free. At other times those orders are ignored.
- She can walk to any connected ring, even if the thread that made it has gone, and it costs nothing. "Next ring" goes round them thread by thread, so a junction comes before the far end of the thread that it's on.
- A cast that's made while she's walking is paid for at once, and sets out when she gets there.
- If a tear cuts off her or her ring, she goes back to the perch. A thread that she was casting from another ring is lost.
- Only a thread's tip is sticky, and not within three quarters of a length of her. Until it has reached open air, it slips past silk that's within 30° of its course.
- When a thread sticks with silk to spare, at least half of that is lost in the knot, and the rest sags.
- A thread that lands on wood shares any ring that its own would overlap, if it can stretch that far. Of several, it takes the one nearest its tip. A ring that's cut off counts too, and rings that only sway together later stay apart.

### The edges

- The picture is 1100 units by 660, and the web stops 10 units inside each edge. Silk rests on the floor there, though a pull or a strong gust drags it along. No edge is an anchor, or sticky.
- A tip only sticks where its whole ring would be in the picture. Elsewhere it floats on, and may drift back in. A ring on silk goes on a knot, so a tip that has dipped just under the floor still sticks to the silk on it.
- Threads in the air, falling scraps and insects may leave the picture. An edge may also trim the spider's figure, or a lit ring's larger halo.

### Reworking

- "Rework" turns reworking on or off, in the afternoon only. While it's on, nothing is cast and its buttons take the sliders' place. "Next ring" and its keys still walk.
- A click then picks the nearest connected span. The picked span shows the lengths that taking it up would put on the spool, and the silk that would fall or be cut off.
- A pick ends when reworking is turned off, when a click is near no span, and when the span is taken up, broken, cut off or divided by a new junction.
- "Take up" removes the whole span.
- "Tighten" takes out two strands, or one, so long as the rest reach between the span's two rings with at most 2% of stretch. That's asked at once, so that she doesn't walk for nothing, and again when she gets there. If she can't, the line says why.
- She does a job at the span's ring that's fewest strands from her perch, and changes rings if a tear makes the other the nearer. In a tie she goes to the older, counting from when a thread first stuck there.
- She drops the job if a tear first sends her home or breaks the span. Picking another span, or turning reworking off, doesn't stop it.
- Every four strands that she removes put a length on the spool, and odd strands count toward the next for the whole stay. Lengths that don't fit on the spool are lost. Silk that misses, snaps or falls gives nothing.

### Undoing

- "Undo", or Z, takes back the last job that she finished, at once and for free. Only that job can be undone, and only once. One that was refused or dropped doesn't count.
- It works while she's free and reworking is on. With nothing to undo, the button is disabled.
- The web hangs as it did just before the job, with any silk that has fallen or snapped since. She's on the ring where she did the job, and its span is picked. The wind carries on.
- The lengths that the job put on the spool come off again, and its strands no longer count toward the next length.
- Picking, walking, and turning reworking off and on don't lose the chance. Dusk, a new stay and any thread that sticks end it.
- A cast that misses or is lost leaves her the chance, so long as the spool still holds the lengths that the job gave.

### Dusk, supper and the night

- Dusk comes when you ask for it. It also comes unasked when she has nothing left: an empty spool, no silk at her perch and no job to undo.
- Either way, it waits for any thread or job, and a request is kept until then. Dusk that's asked for doesn't wait for an undo, even if it's asked for during the job.
- She only eats catches that are connected. A moth is worth 1, a luna moth 3 and a beetle 5.
- A snap frees the fighting beetle that's nearest along the silk, unless there's an anchor between them.
- The web goes on moving while the evening's count is shown, and a tear then is added to it.
- Overnight the spool gains 10 lengths, and 2 for each point of that evening's supper, until it's full.
- A stay earns stars at 20, 50 and 80 points.
- The browser keeps your best score in each clearing, but not a stay that's under way. It asks before you leave one, though a phone that closes a tab in the background won't.

### The pointer and the keys

- Cast by pointing and clicking, or by dragging and letting go. The further you point, the more silk goes out. The sliders, the buttons and the keys can do all that the pointer does.
- A dotted line shows the cast, and turns green when it would stick in the present wind. It only shows while she could cast, so not with an empty spool.
- Pointing at a ring lights it, in place of the dotted line. It stays lit while the pointer is at rest, even as it sways away or after it has been clicked. Moving the pointer off it or changing the aim puts it out, and so do C, R and Escape.
- A click does what the picture shows at that moment, also after keys have changed the aim. It walks to the lit ring, or else makes the dotted line's cast. If neither shows, as when a tear has cut off the lit ring, it does nothing.
- C casts the aim that the sliders show, even while a ring is lit.
- A drag to another ring casts at it. To call a drag off, press Escape, or let go on the spider or outside the picture.
- A mouse that slips by less than 4 pixels while its button is down has clicked, and not dragged. A finger or a pen aims where it lands.
- The second half of a double click or tap is a press within half a second of the last, and within 24 pixels of it or on "Cast" again. It doesn't cast, but the other buttons take both halves.
- A held key's repeat doesn't cast, ask for dusk, do or undo a job, or turn reworking on or off.

### The line under the picture

The line gives the latest news, and how a job ended is still said if dusk falls as it ends. It shows the first of these that applies.

1. While a request for dusk is waiting, the line says only that.
2. If the news left her free with an empty spool, the line adds "The spool is empty. Take up some silk, or wait for dusk." With no silk at her perch, that's "The spool is empty. Undo her last job, or wait for dusk." News that her thread has stuck or missed is left out.
3. While reworking is on, the line has just the news.
4. Otherwise it has the news, and any advice on casting.

### The layout

- In the afternoon, the whole picture, the silk that's left, the line and the controls show together without scrolling. The picture keeps its shape, and nothing covers it.
- On a phone on its side, the line is under the picture, and the figures and the controls are beside it. The picture has at least half of the window's width, unless the window is about three times as wide as it's high.
- The evening's count goes beside the picture in a wide window, where the picture moves over and may shrink a little. It goes under the picture in a narrow one. On a phone on its side it goes above the controls, and may need scrolling.

## What is proved, and what is only tested

What's proved holds in every game, within the limits below. The names in parentheses are the modules that have the claims, which give the exact terms.

### Proved

- **The spool** (spool, game). She can cast just when the rules allow it and she has the silk, and a cast takes exactly its lengths. Nights and jobs add just what the rules say. The silk in the web, in the air and removed by her is never more than she paid for.
- **Walking** (strands, spider, game). She always casts from a connected point, and keeps to the silk. When she's free she can set out for any connected ring, and nowhere else. A tear sends her home just if it cuts off her or her ring.
- **Threads** (thread, web, game). A thread sets out from her, floats only while she stands there, and only misses after 2.8 seconds. It's tied to the first hold that it finds. On wood it shares the nearest overlapping ring that has silk, if it can reach that by stretching a tenth.
- **The web** (springs, strands, web, game). Just the strands that pass the limit snap, to within 0.005%, and just the silk that's left without an anchor falls. Anchors are on wood, and never move or come loose. Every knot stays at least 9.5 units inside the picture, and she never leaves it.
- **Picking** (span, game). Picking and turning reworking on or off change nothing else. What's picked is connected, and the warning lists just the silk that would fall or be cut off.
- **Jobs** (span, slack, web, game). She starts a job just when the rules allow it, and ends it as she gets to one of the span's rings. It removes just what the rules say, and leaves her connected. A tear that sends her home or breaks the span drops the job, with nothing gained.
- **Undoing** (checkpoint, spool, game). An undo works just when she's free, reworking is on, there's a job to undo and the spool still holds its lengths. It puts back her, the web and what the job changed on the spool, and never adds to the spool, refunds a cast or leaves fewer strands. Picking, walking and tears keep the chance, and an undo, dusk or a thread that sticks ends it.
- **Dusk** (game). It falls just when she's free, and has either asked for it or has nothing left. Asking costs her nothing, and no request carries over to another day or stay.
- **Supper** (dusk, game). She only eats a tired insect that's stuck where she stands, and each counts once, for its worth. Until she sleeps, an uneaten catch stays just as long as its silk does, unless it's a fighting beetle and a strand snaps. Her hunt doesn't end while there's a catch that she could reach.

### Only tested

- **The page.** No proof says what it draws or says, or what a press asks the game to do. That covers the pointer and the keys, the line, the layout, the figures, the stars and the records.
- **Walking.** The tests check her pace, that she gets there, and that she goes home after hunting.
- **Threads.** They check a thread's direction and drift, how it finds a hold, whether a spot is on wood, how much spare silk is kept, and that a thread stays whole when it shares a ring.
- **The web.** They check how it moves, how silk lies on the floor and is stuck to there, and that the edges affect nothing else.
- **Spans.** They check that a span is whole, whether it has a loose end, and that none is missed, for which the proofs take the code's word. They also check which is nearest or next, and that a pick outlasts a tightening or a tear elsewhere.
- **Jobs and undoing.** They check which ring she goes to, that other tears leave her the job, how a tightened span lies, and that she can still undo after a miss.
- **Dusk and supper.** They check that a thread flies on as before once dusk is asked for, which insects are caught, when they tire, which beetle breaks free, that she gets round to each, and that the evening ends.

### The limits of the proofs

- **The steps are proved one at a time.** Many times a second, the game moves the web, the spider, her thread and the insects, and how those steps are put together is only partly proved. So it's only tested that nothing else loses her a thread or a job, sends her home, or brings night while there's a catch to eat.
- **That positions stay numbers is only tested.** One that wasn't a number wouldn't count as past the limit, or as outside the picture.
- **No proof rules out a panic or an endless loop.** Some also assume that the helpers that their claims call, such as looking up a knot, return.
- **A few things are checked on every call,** with a panic if they fail. Those are that tightening stretches no strand past the limit, that a clearing's perch is in the picture, that a route can take its next step, that a span's nearest knot is a ring, and any index or sum that the compiler can't show to be safe.

### How it's tested

The tests compare a slack thread with a catenary, and its breaking load with one worked out by hand. They play random throws, jobs and undos through all three evenings, on torn webs too, under a referee that works out the rules for itself (random_play.tests). A robot plays each clearing as a rough check of its difficulty.

On the page, they check each click against the picture after random moves, keys and waits (clicking.tests), and measure the layout in windows from 568 by 320 up (layout.tests). They also play the first afternoon above (app.tests).

Some things are neither proved nor tested. The scenery was only looked at, nobody has listened to the sound, and no pen has been tried.

## Working on the code

    stet prove      # proves the claims
    stet test       # runs the tests, some of them in Chromium
    stet release    # writes the site to site/dist

The code is all in site/src, and the longer proofs are in its proofs/ folder.

- **The rules** have no vars or views. `game` ties together `spool`, `web` (on `strands` and `springs`), `span`, `slack`, `job`, `checkpoint`, `thread`, `spider`, `dusk`, `insect` and `clearing`. Its parts in game/ are `casting`, `jobs`, `undoing`, `tears` and `evenings`.
- **The state** is in `play`, which has the game and its clock, and `aiming`, which has the pointer. `double_clicks`, `records` and `sound` are beside them, and `commentary` decides what the line says.
- **The views** start at `app`, which lays out `scenery`, `board`, `picked`, `gauges`, `controls`, `report`, `chooser` and `help`.
- **The tests** share the helpers in page_helpers.tests, web_helpers.tests and game.tests.

The page uses Stet's look, icons, dialog, shortcuts and tooltips. It leaves out toasts, since news comes every few seconds and suits one line under the picture. It leaves out extra/data_table, since the evening's count is a few labeled figures with nothing to sort, and extra/zoomable, since dragging and the arrow keys already aim.
