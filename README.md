# The Suitcase Solar Sail

You're a courier whose suitcase opens into a mirror sail. Set the throw, the sail's tilt, and the days on which it opens and folds. Then toss it from the station, and watch sunlight wind its orbit toward another world. There are six parcels to deliver, from marmalade for Mars to a comb for a comet.

    stet run --watch    # serves it at http://127.0.0.1:8080, with Node 22.15 or later
    stet test           # some of the tests need Chromium
    stet prove

It's a page of HTML and SVG, written in Stet. Stet's pages are experimental, and this one has only been tried in Chromium.

## How to play

1. Pick a parcel by its stamp. Its travel label says how close and how gently it has to arrive.
2. Set the suitcase. The pencil line shows where it will go, but not whether the world will be there.
3. Toss it (T). You can pause (P), skip (S), rewind or change the speed, but you can't touch the sail.
4. Read the label, and try again. After a miss, the clerk will give you a tip if you ask.

An early delivery earns a gold stamp. The browser keeps each parcel's last eight tosses and its earliest delivery, and "Copy a link" hands your settings to a friend.

## The rules, and what's proved

| Rule | Proved | Only tested |
|-|-|-|
| Sunlight never pulls the sail toward the sun. | On every day of every flight, an open sail in the light is pushed away from the sun, wherever it is from 0.01 to 100 AU. Rounding is counted. | That flights stay within those distances, and how strong the push is. |
| A folded or shadowed sail gets no push. | The push is exactly zero before the opening day, from the folding day on, and on any day that the sail is found in a shadow. Each day's motion is a coast plus those pushes. | Finding the shadows, that they match the ones drawn, and that a coast follows the sun's gravity. |
| Delivery needs a close pass and a gentle speed. | A parcel is delivered if, and only if, both readings are within their limits on one day of its flight. The label has the readings for the days that it names, and no day's was closer. | Measuring the distance and the speed, and printing them. |
| Playback speed never changes the arrival day. | A toss is worked out before it's played. Whatever frames, speeds and rewinds follow, any label that's recorded is the one that was worked out. | That the page's controls use that playback, and show its label. |
| One tilt spirals outward, and the other drops sunward. | | Both, against the formula for a slow spiral. |
| A stamp is earned by a delivery, and kept. | Adding a toss to a parcel's history gives a best toss only for a delivery, and never loses it or makes it later. | Saving the history, and drawing the stamps. |
| A copied link opens its parcel with exactly the sender's settings. | No link is read as folding after its parcel's last day. | That links open as they were set, for every parcel and generated settings. Also that opening one records nothing and keeps what's been earned, and that a damaged or out-of-range link is refused. |

The proofs are about calls that return, and don't rule out a panic. Tests also show that three labels agree with a separate, finer integration, that every gold stamp can be won, and that the clerk's tips deliver every parcel from four different starts. Page tests read back the label, the gauges, the logbook and the places of things on the chart.

## What the brief left open

- The solar system is flat, and only the sun has gravity. The planets go in circles at their real distances, but are drawn far larger than life, and their shadows are as large as they look. Nothing collides.
- Every toss starts on day 0, under the same sky. Light, distance and speed are read once a day, so a fast flyby may have been a little closer between two readings.
- The tilt goes up to 80° either way. Facing the sun, the sail feels 6% of the sun's pull.
- A parcel is handed over when its first close and gentle pass stops drawing nearer, or is about to get too fast. The sail may still be open. For a miss, the speed of arrival is the speed at the closest approach.
- The label rounds up, so a miss never reads as if it had met the limit.
- A suitcase is scorched within 0.2 AU of the sun, and lost beyond the chart's rim.
- Picking up another parcel finishes and records a toss that's in flight. A reload drops it.

## The code

Everything is in site/src, with each file's tests and styles beside it.

- **Rules,** with no vars or views: `sail`, `orbit`, `worlds` and `shadows` are the physics. `flight` flies a `plan`, `delivery` judges it, and `voyage` joins the two for one of the `parcels`. Then come `playback`, `history`, `advice` and `link`.
- **State:** `courier`.
- **Views:** `app` lays out the `stamps`, the `planner`, the `stage`, the `travel_label`, the clerk's `note`, the `gauges` and the `logbook`.

It uses Stet's look, icons, tabs, range slider, dialog, toasts, shortcuts and data table. It leaves out extra/zoomable, because each chart is scaled to its whole route, and a zoomed view would lose the suitcase within a second. It leaves out tooltips, because all but the play and skip buttons have their words on them.
