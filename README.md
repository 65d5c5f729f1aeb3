# Silk Across the Clearing

A spider has one spool of silk and a breezy gap between two trees. Cast threads across it, build out from the junctions, and see what the web makes of the moths and beetles at dusk. There are three clearings, and a web has to last three evenings in each.

It's a page of HTML and SVG, written in Stet. Stet's pages are experimental, and this one has only been tried in Chromium.

    stet run --watch    # serves the page, and needs Node 22.15 or later
    stet prove          # proves the claims
    stet test           # runs the tests, some of them in Chromium
    stet release        # writes the site to site/dist

## How to play

- **Cast** by pointing and clicking, or by dragging and letting go. The further you point, the more silk goes out. The dotted line turns green when the cast would stick in the present wind.
- **Walk** by picking a ring, and cast from there.
- **Cover the dotted circles,** where the insects will fly through. Dusk comes when you ask for it, or when the spool is empty.
- A moth is worth 1, a luna moth 3 and a beetle 5. A stay earns stars at 20, 50 and 80.

The sliders and buttons do the same, and so do the keys that "How to play" lists. The browser keeps your best score in each clearing, but not a stay that's under way.

## Where the brief was silent

- There's one spool, but it's topped up between evenings: 10 lengths, and 2 for each point of supper. That's what makes damage worth mending.
- "Connected to the perch" means by silk. The spider doesn't walk on bark, and can't eat a catch that's cut off. If she's cut off herself, she goes back to the perch.
- She casts from the perch or from the end of a thread, and not from its middle.
- Only a thread's tip is sticky, and it ignores silk until it has reached open air.
- When a thread sticks with silk to spare, up to half of that sags and the rest is lost in the knot.
- A thread is a chain of strands, two to a length, and each snaps by itself.

## The rules, and what's proved

| Rule | What's proved | Where |
|-|-|-|
| Silk is spent in whole lengths, even on a miss | A cast is accepted just when the spider is free and has enough, and takes exactly its lengths at once. Nothing that then happens to the thread gives any back. The web and the thread in the air never have more strands than were paid for. | spool, game |
| She casts only from a point connected to her perch | There's always a way along the strands from the perch to the knot that she casts from. Her list of places to cast from has every connected junction, and no unconnected point. | strands, web, game |
| A strand snaps when its tension passes the limit | No web has a strand that's past the limit. As the web moves, just those that pass it snap. | web |
| A piece without an anchor falls | Every strand is connected to an anchor. As the web moves, just the strands that a snap leaves without one fall, and the others stay. | strands, web |

The proofs are about calls that return, so they don't rule out a panic or an endless loop.

**Only tested:** how tension is worked out, how silk sags, where threads drift and stick, which knots become anchors and junctions, that the motion stays finite, the insects, the scores and records, the controls, and the figures and strands that the page shows. A slack thread is compared with a catenary, and its breaking load with one worked out by hand. A robot plays each clearing as a rough check of its difficulty.

**Neither:** the scenery was only looked at, and nobody has listened to the sound.

## The code

It's all in site/src.

| Part | Files |
|-|-|
| Rules, with no vars or views | `game` ties together `spool`, `web` (on `strands` and `springs`), `thread`, `spider`, `dusk`, `insect` and `clearing` |
| State | `play` has the game and its clock, and `aiming` the pointer. `records` and `sound` are beside them |
| Views | `app` lays out `scenery`, `board`, `gauges`, `controls`, `report`, `chooser` and `help` |

The page uses Stet's look, icons, dialog, shortcuts and tooltips. It leaves out toasts, since news comes every few seconds and suits one line under the picture; extra/data_table, since the evening's count is a few labeled figures with nothing to sort; and extra/zoomable, since dragging and the arrow keys already aim.
