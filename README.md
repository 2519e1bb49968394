# The Suitcase Solar Sail

You're a courier whose suitcase opens into a mirror sail. Set the throw, the sail's tilt, when it opens and folds, and the day that it leaves. Then toss it from the station, and watch sunlight wind its orbit toward another world. There are six parcels to deliver, from marmalade for Mars to a comb for a comet.

    stet run --watch    # serves it at http://127.0.0.1:8080, with Node 22.15 or later
    stet test           # some of the tests need Chromium
    stet test --scripts # also tries the built site on emulated phones, with Python 3.10 or later
    stet prove

It's a page of HTML and SVG, written in Stet.

## How to play

1. Pick a parcel by its stamp. Its travel label says how close and how gently it has to arrive.
2. Set the suitcase. The pencil line shows where it will go.
3. Find a launch window. Slide the day under the chart to look ahead, until the pencil suitcase is on the green orbit. Then slide "Leaves day" until the world comes to it.
4. Toss it (T). You can pause (P), skip (S), rewind or change the speed, but you can't touch the sail.
5. Read the label, and try again. After a miss, the clerk will give you a tip if you ask.

A toss earns a gold stamp if it's both close and gentle on any day up to and including its parcel's express day. The browser keeps each parcel's settings, its last eight tosses and its earliest delivery, and "Copy a link" hands your settings to a friend.

### The leaving day

- A toss leaves on any day from 0 to 800, from the station's place and velocity on that day. Its direction is measured from the station's straight ahead. The worlds and their shadows are where the calendar has them, and the Parasol stays put.
- Nothing before the leaving day counts: no push, no closest approach and no delivery. Playback and the gauges begin on it.
- The timer, "Opens after" and "Folds after", counts from the toss. A time past the parcel's last day never comes.
- Every other day is a calendar day. Waiting doesn't move an express day or a last day, and a stamp keeps the earliest calendar day.
- The clerk's tips try other leaving days too. The almanac's routes leave on day 0.
- A link has the leaving day as a sixth number, from 1 to 800. A link with five numbers leaves on day 0, and so does anything that was saved without a leaving day.

### Looking ahead

- While the pencil line is showing, the day slider looks ahead, from the leaving day to the line's end. The calendar, the worlds, the shadows and the green ring go to that day, and a pencil suitcase shows where a toss would be, and whether it would be folded, in shadow or sailing.
- Looking gives no distance, speed or verdict, and goes straight on past a delivery. It never changes a setting, label, stamp or logbook.
- As the settings change, the look stays the same number of days after the toss. While the line is too short for that, its end is shown. That number survives a toss, and goes back to 0 with another parcel, a link or a reload.
- The day slider is at least 200 px long, and the playback speeds go under it where it needs the room.
- A toss always plays from its leaving day. The slider then winds through that toss, until setting the suitcase brings the pencil line back. Play and Skip always go to the last toss.

### Kilometers or miles

- The switch beside "How to play" writes the label and its limits, the gauges, the logbook and the clerk's remarks in kilometers or in miles. It starts on kilometers, and can be flipped at any time. It changes nothing else, and the throw's strength is always in m/s.
- A mile is 1.609344 km. A distance has one decimal, as in "3.6 million mi", and a speed is in whole tens, as in "5,340 mph". The clerk's distances are to the nearest million.
- The limits aren't round numbers of miles, so they're rounded down. Readings are rounded up, as they are in kilometers, except that one within its limit is never written as over it. Mars allows 9.32 million miles, which is written as 9.3. So 9.31 is written as 9.3 too, and 9.33 as 9.4.
- One choice covers all six parcels and every open tab, and the browser keeps it. A link neither carries it nor changes it.

### Touch screens and small screens

- A finger sets a slider only by dragging sideways, from anywhere on it. Its first move decides: more across than up or down is a drag, and anything else only scrolls. A tap does nothing, since it can't be told from the touch that stops a scroll. That goes for the day slider too.
- A touch on the dial always aims, and never scrolls.
- Whatever you did last to a setting wins, by finger as by mouse. A number that's typed without Enter is entered as soon as you drag a slider, touch the dial, or tap a button or another field. Scrolling leaves it as it is.
- From 320 px wide up, the page never scrolls sideways, all six settings show their whole name and number, and every figure in the logbook has a heading beside it or above it.

## The rules, and what's proved

The proofs are about the rules behind the page. These three things are only tested, and every rule that depends on one shares that gap:

- **The controls and the display.** That each control does its own job and no other, with the settings that are on show. That scrolling changes no setting, and that the last change wins, by finger as by mouse. That the chart, label, gauges, logbook and stamps show what was worked out.
- **Saving.** That the settings, the stamps and logbooks, and the choice of units are saved apart from each other, and read back as they were.
- **The physics.** Where the worlds and shadows are, the throw, the sun's gravity and the strength of the push. Measuring distance and speed, and finding that a suitcase is scorched or lost.

| Rule | Proved | Also only tested |
|-|-|-|
| Sunlight never pulls the sail toward the sun. | On every day of every flight, an open sail in the light is pushed away from the sun, anywhere from 0.01 to 100 AU from it. | That flights stay within those distances. |
| A folded or shadowed sail gets no push. | The push is exactly zero before the sail opens, from the day that it folds, and on any day that it's found to be in a shadow. Each day's motion is a coast plus the push. | That the shadows match the ones drawn. |
| One tilt spirals outward, and the other drops sunward. | Within the same distances, every positive tilt leans the push anticlockwise, and every negative tilt leans it clockwise. | That orbits stay anticlockwise, and that each tilt winds the orbit out or in at the rate that theory gives. |
| A toss flies its whole plan. | It starts from its throw, keeps its tilt and skips no day. It only stops when it's delivered, scorched or lost, or on the parcel's last day. | |
| Nothing before the leaving day counts. | There's no push, closest approach or delivery before that day. Playback starts on it, and can't be wound back further. | That the throw starts from the station's place and velocity on that day. |
| A toss that leaves on day 0 flies as it always has. | Nothing. | That two voyages for each parcel are exactly as they were before a toss could wait, and that old links and saves open. |
| Looking ahead shows just what a toss would. | Given the same settings, a look and a toss have exactly the same place, velocity and light on every day of the toss. The pencil line runs to the parcel's last day, unless the suitcase would be scorched or lost. | That the look and the toss are given the same settings, and that a look shows no distance, speed or verdict. |
| Looking ahead changes nothing else. | A look leaves the suitcase's settings and the last toss as they were, and records no toss. It stays the same number of days ahead until you look again or pick another parcel. | That a look saves nothing, and that a link or a reload puts it back to the leaving day. |
| Delivery needs a close pass and a gentle speed. | A parcel is delivered if, and only if, it's both close and gentle on one day of its flight. The label has the readings for the days that it names, and no day of the flight was closer. Rounding never takes a figure across its limit, in either unit. | |
| The arrival day is the handover, or a miss's closest approach. | From the first close and gentle day, the recipient waits while the next day is nearer and still gentle. A wait that reaches the express day ends there. Of two equally close days, the label has the earlier. | |
| The recipient's wait never costs a gold stamp. | A toss is "Express" if, and only if, it's both close and gentle on some day up to and including its express day. It's then handed over by that day. | |
| Playback speed never changes the arrival day. | A toss is worked out before it's played. No speed, pause or rewind changes its label. | How fast the clock runs. |
| The settings are locked in flight. | Until a flight ends, the suitcase stays set as it was tossed, whatever you or another tab do. New settings or a second toss change nothing in that tab then, and are accepted at any other time. | |
| A toss is recorded just once. | A toss comes up for recording once, when its flight ends, and never for a replay. Nothing else is recorded as a toss. | That it's then written to the logbook, and only once. |
| Changing the settings never changes a stamp or a logbook. | A change of settings records no toss. | That saving the settings leaves the saved stamps and logbooks alone. |
| The switch changes only how figures are written. | Only the switch chooses the units, so opening a link doesn't. | That flipping it leaves flights, stamps, settings and links as they were, and that kilometers read as they did before. |
| Miles are true to the last digit. | A figure in miles is less than 0.1 million mi or 10 mph from the exact conversion. It's only too low when it reads the same as its limit. A limit in miles is never more than the real one. | The clerk's distances. |
| A stamp is earned by a delivery, and kept. | A recorded toss goes at the top of its own parcel's logbook, and leaves the other five alone. Only a delivery earns a stamp, and only an earlier delivery replaces it. | |
| A copied link opens its parcel with exactly the sender's settings. | A link's code reads back as exactly its parcel and settings, as long as "Folds after" is no more than the parcel's last day. Any other code is refused. The starting settings keep to that limit, and so does changing a number or taking a tip. | Putting the code in an address and taking it out, and that opening a link records no toss and keeps what's been earned. |

The proofs don't rule out a crash, and those about recording and the switch rest on Stet's experimental model of a page.

The physics is tested against site/src/reference.tests, a separate and finer integration with its own constants, orbits and shadows.

- For every parcel, two whole voyages that leave on day 0 have the reference's verdict and arrival day, and each day's readings are within 50,000 km and 30 m/s of it. So do five that leave later, for Mars, Venus and the comet. There the reference is told which days are lit.
- Generated plans, with any leaving day, are compared with it a day at a time, shadows included.
- Small errors do add up over many laps near the sun. In a one-off run of 400 random plans for each parcel, readings differed by up to 300,000 km for Mercury, and by 5 million km for a flight for Ceres that came within 0.25 AU of the sun.

Tests also show that every gold stamp can be won, and that the clerk's tips deliver every parcel from five different starts. Page tests play every parcel through to its label, logbook and stamp, and read back the gauges and the places of things on the chart.

Touch is tested in Chromium, with swipes and drags on every slider, and layouts at widths from 320 to 1920 px. Two scripts in test/ open the built site in its mobile emulation, for what page tests can't see: the page's width while things are animated, and the logbook's headings.

## What the brief left open

- The solar system is flat, and only the sun has gravity. The planets go in circles at their real distances, but are drawn far larger than life, and their shadows are as large as they look. Nothing collides.
- Every toss has the same calendar, so the sky on a given day is always the same.
- Lost Property keeps pace with the station, so waiting can't bring it any nearer.
- The flight goes in steps of one day, and light, distance and speed are read once a day. Those are rules of the game, so that friends' links keep their flights. A sail can gain or lose up to half a day's push at a shadow's edge, and nothing counts that happens between two readings.
- The tilt goes up to 80° either way. Facing the sun, the sail feels 6% of the sun's pull. Some of the push is always outward, so at a slight backward tilt the suitcase swings wide before it winds in.
- A parcel is handed over when its first close and gentle pass stops drawing nearer, or is about to get too fast. A wait that has begun by the express day ends on that day at the latest, so it never costs a gold stamp. The voyage ends at the handover, and the sail may still be open.
- For a miss, the speed of arrival is the speed at the closest approach.
- The label rounds up, so a miss never reads as if it had met the limit. "Kilometers or miles" has the one exception, which is for readings within a limit.
- A suitcase is scorched within 0.2 AU of the sun, and lost beyond the chart's rim.
- Picking up another parcel finishes and records a toss that's in flight. A toss that's cut off by a reload is dropped, but its settings are kept.
- Only recording a finished toss changes the stamps and logbooks, and changing the settings never does. Saved rows and stamps aren't judged again, so one from before the wait ended on the express day may say "Delivered" for a plan that would now earn gold. Tossing it again adds a new row.
- The page opens with the parcel whose suitcase was last set or tossed. Once a tab has set or tossed a suitcase, it has its own settings for it, and the browser keeps those that were saved last. A link replaces its parcel's.
- If the saved stamps and logbooks can't be read, the page says so and starts afresh. The next toss moves the old text to "histories.unread" in the browser's storage.

## Known limits

- A toss in one tab can change the settings in another tab that has never set that parcel.
- Pressing T in flight saves that tab's settings over newer ones from another tab.
- One unreadable saved setting resets every parcel's, with no warning. One unreadable logbook row takes away every stamp, with a warning.
- If two windows end a flight within a few milliseconds of each other, one toss can be lost. A browser that's killed can lose its last minute of saves.
- A tab that's still running a version from before the leaving day drops the saved leaving days when it saves.
- Settings that come from a save, or from "Use again", aren't checked against the parcel's last day.
- On a phone, the chosen parcel's stamp can be out of sight, and the "wouldn't copy" message can spill off the screen.
- Stet's pages are experimental. This one has only been tried in Chromium, and never on a real phone.

## The code

The page is in site/src, with each file's tests and styles beside it.

- **Rules,** with no vars or views: `sail`, `orbit`, `worlds` and `shadows` are the physics. `flight` flies a `plan`, `delivery` judges it, and `voyage` joins the two for one of the `parcels`. `pencil` flies one without judging it, for looking ahead. Then come `playback`, `history`, `advice` and `link`, and `desk` has the rules for the player's moves.
- **State:** `courier` holds the desk and saves the histories, `shelf` saves the settings, `unit_switch` draws the switch and saves its choice, and `touch` tells a drag from a scroll.
- **Views:** `app` lays out the `stamps`, the `planner`, the `stage`, the `travel_label`, the clerk's `note`, the `gauges` and the `logbook`.

It uses Stet's look, icons, tabs, range slider, dialog, toasts, shortcuts and data table. It leaves out extra/zoomable, because each chart is scaled to its whole route, and a zoomed view would lose the suitcase within a second. It leaves out tooltips, because all but the play and skip buttons have their words on them.
