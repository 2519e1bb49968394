# The Suitcase Solar Sail

You're a courier whose suitcase opens into a mirror sail. Set the throw, the sail's tilt, when it opens and folds, and the day that it leaves. Then toss it from the station, and watch sunlight wind its orbit toward another world. There are six parcels to deliver, from marmalade for Mars to a comb for a comet.

    stet run --watch    # serves it at http://127.0.0.1:8080, with Node 22.15 or later
    stet test           # some of the tests need Chromium
    stet prove

It's a page of HTML and SVG, written in Stet. Stet's pages are experimental, and this one has only been tried in Chromium.

## How to play

1. Pick a parcel by its stamp. Its travel label says how close and how gently it has to arrive.
2. Set the suitcase. The pencil line shows where it will go.
3. Find a launch window. Slide the day under the chart to look ahead, until the pencil suitcase is on the green orbit. Then slide "Leaves day" until the world comes to it.
4. Toss it (T). You can pause (P), skip (S), rewind or change the speed, but you can't touch the sail.
5. Read the label, and try again. After a miss, the clerk will give you a tip if you ask.

A toss earns a gold stamp if it's both close and gentle on any day up to and including its parcel's express day. The browser keeps each parcel's settings, its last eight tosses and its earliest delivery, and "Copy a link" hands your settings to a friend.

### The leaving day

- A toss leaves on any day from 0 to 800, from the station's place and velocity on that day. Its direction is measured from the station's straight ahead. The worlds and their shadows are where the calendar has them, and the Parasol stays put.
- Nothing before the leaving day counts: no push, no closest approach and no delivery. Playback and the gauges begin on it.
- The timer, "Opens after" and "Folds after", counts from the toss. A time past the parcel's last day never comes.
- Every other day is a calendar day. Waiting doesn't move an express day or a last day, and a stamp keeps the earliest calendar day.
- The clerk's tips try other leaving days too. The almanac's routes leave on day 0.
- A link has the leaving day as a sixth number, from 1 to 800. A link with five numbers leaves on day 0, and so does anything that was saved without a leaving day.

### Looking ahead

- While the pencil line is showing, the day slider looks ahead, from the leaving day to the line's end. The calendar, the worlds, the shadows and the green ring go to that day, and a pencil suitcase shows where a toss would be, and whether it would be folded, in shadow or sailing.
- Looking gives no distance, speed or verdict, and goes straight on past a delivery. It never changes a setting, label, stamp or logbook.
- As the settings change, the look stays the same number of days after the toss. While the line is too short for that, its end is shown. That number survives a toss, and goes back to 0 with another parcel, a link or a reload.
- On an upright phone, the day slider is at least 200 px long, and the playback speeds go under it to make room.
- A toss always plays from its leaving day. The slider then winds through that toss, until setting the suitcase brings the pencil line back. Play and Skip always go to the last toss.

### Kilometers or miles

- The switch beside "How to play" writes the label and its limits, the gauges, the logbook and the clerk's remarks in kilometers or in miles. It starts on kilometers, and can be flipped at any time. It changes nothing else, and the throw's strength is always in m/s.
- A mile is 1.609344 km. A distance has one decimal, as in "3.6 million mi", and a speed is in whole tens, as in "5,340 mph". The clerk's distances are to the nearest million.
- The limits aren't round numbers of miles, so they're rounded down. Readings are rounded up, as they are in kilometers, except that one within its limit is never written as over it. Mars allows 9.32 million miles, which is written as 9.3. So 9.31 is written as 9.3 too, and 9.33 as 9.4.
- One choice covers all six parcels and every open tab, and the browser keeps it. A link neither carries it nor changes it.

## The rules, and what's proved

| Rule | Proved | Only tested |
|-|-|-|
| Sunlight never pulls the sail toward the sun. | On every day of every flight, an open sail in the light is pushed away from the sun, wherever it is from 0.01 to 100 AU. Rounding is counted. | That flights stay within those distances, and how strong the push is. |
| A folded or shadowed sail gets no push. | The push is exactly zero until the timer opens the sail, from the day that it folds it, and on any day that the sail is found in a shadow. Each day's motion is a coast plus those pushes. | Finding the shadows, that they match the ones drawn, and that a coast follows the sun's gravity. |
| One tilt spirals outward, and the other drops sunward. | Within those distances, the push leans anticlockwise at every positive tilt, and clockwise at every negative one. | That orbits stay anticlockwise. At all 161 tilts, that the spiral has the rate that theory gives, and that each lap is wider or tighter than the last. |
| A toss flies its whole plan. | Its log starts from the plan's throw on the leaving day, has the plan's tilt throughout, and skips no day. It stops at a delivery, the first mishap or the parcel's last day, and no sooner. | Turning the throw into a velocity, and finding a mishap. |
| Nothing before the leaving day counts. | A toss's log has no earlier day, so there's no push then. Its closest approach and its arrival are on the leaving day or later. Playback starts on that day, and its clock is never before it. | That the throw starts from the station's place and velocity on that day, and that the slider and the gauges begin there. |
| A toss that leaves on day 0 flies as it always has. | Nothing. | That two voyages for each parcel are the same to the last bit as before a toss could wait, and that old links and saves open. |
| Looking ahead shows just what a toss would. | On every day of any toss, a look that far ahead has the same calendar day, place, velocity and light, to the last bit. Only a mishap or the parcel's last day ends the pencil line, and a look beyond that shows its end. | That the chart draws the look, with the worlds, shadows and ring on its day, and shows no distance, speed or verdict. |
| Looking ahead changes nothing else. | A look changes nothing on the desk but how far ahead it is, and gives nothing back to be recorded. `courier.keep_settings` is only called after setting or tossing the suitcase. No other move changes how far ahead it is, except that another parcel puts it back to 0. | That the slider looks while the pencil line is showing, and that a link or a reload puts it back to 0. |
| Delivery needs a close pass and a gentle speed. | A parcel is delivered if, and only if, both readings are within their limits on one day of its flight. The label has the readings for the days that it names, and no day's was closer. Rounding a figure for the label never takes it across its limit, in kilometers or in miles. | Where the worlds are, measuring the distance and the speed, and printing them. |
| The arrival day is the handover, or a miss's closest approach. | The handover is the first close and gentle day that either is the express day or isn't followed at once by a nearer one, so it's in the first good pass. Of two equally close days, the label has the earlier. | That the page shows that day. |
| The recipient's wait never costs a gold stamp. | A toss is "Express" if, and only if, it's both close and gentle on some day up to and including its express day. Its handover is then by that day. | That the page shows that postmark and that stamp. |
| Playback speed never changes the arrival day. | A toss is worked out before it's played. Whatever frames, speeds and rewinds follow, any label that's recorded is the one that was worked out. | How fast the clock runs, and that the page shows that label and draws that voyage. |
| The settings are locked in flight. | Until a flight ends, the suitcase is set as it was tossed, whatever move is made and whatever another tab saves. A new plan or a second toss changes nothing then, and is taken at any other time. | That the controls show those settings, and are disabled. |
| A toss is recorded just once. | The `Desk` gives each toss back once, on the move that ends its flight, and never for a replay. `courier.record` is only given what the desk has given back. | What `record` saves, that `courier.make` records what it's given, and only once, and that no handler replaces the desk. |
| Changing the settings never changes a stamp or a logbook. | A change of settings gives nothing back to be recorded. Only `courier.record`, `shelf.change` and `unit_switch.choose` can save anything. The last two are one line each, in modules that can't name the histories' slot, and the change that the shelf is handed can't save. | That those two save under their own keys, which is all that keeps them from the histories in the browser's storage, and that settings survive a reload. |
| The switch changes only how figures are written. | The switch saves only through `unit_switch.choose`, so it can't call the courier to set, toss or play anything. Nothing else calls `choose`, so a link doesn't. | That flights, stamps, settings and links are the same in either unit, that kilometers read as they did before, and that the choice is kept and old saves open. |
| Miles are true to the last digit. | A reading in miles is less than 0.1 million mi or 10 mph from the exact conversion, and is only under it when it reads the same as its limit. A limit in miles is never more than the real one. | Printing the digits, that each view uses the chosen unit and its own parcel's limits, and the clerk's distances. |
| A stamp is earned by a delivery, and kept. | Adding a toss puts it at the top of its own parcel's logbook, and leaves the other five alone. Only a delivery earns a stamp, and only an earlier delivery replaces it. | Saving the histories and reading them back, and drawing the stamps. |
| A copied link opens its parcel with exactly the sender's settings. | The code for any parcel, with any settings in its calendar, reads back as just those. Any other code is refused. The first plans are in their calendars, and no control or tip takes a plan out of one. | Putting the code in an address and taking it out, and that each control is given its own parcel's calendar. Saved settings are taken on trust. Also that opening one records no toss and keeps what's been earned. |

The proofs are about calls that return, and don't rule out a panic. Those about what the page saves rest on Stet's experimental model of a page.

The physics is tested against site/src/reference.tests, a separate and finer integration with its own constants, orbits and shadows.

- For every parcel, two whole voyages that leave on day 0 have the reference's verdict and arrival day, and each day's readings are within 50,000 km and 30 m/s of it. So do five that leave later, for Mars, Venus and the comet. There the reference is told which days are lit.
- Generated plans, with any leaving day, are compared with it a day at a time, shadows included.
- Small errors do add up over many laps near the sun. In a one-off run of 400 random plans for each parcel, readings differed by up to 300,000 km for Mercury, and by 5 million km for a flight for Ceres that came within 0.25 AU of the sun.

Tests also show that every gold stamp can be won, and that the clerk's tips deliver every parcel from five different starts. Page tests play every parcel through to its label, logbook and stamp, and read back the gauges and the places of things on the chart.

## What the brief left open

- The solar system is flat, and only the sun has gravity. The planets go in circles at their real distances, but are drawn far larger than life, and their shadows are as large as they look. Nothing collides.
- Every toss has the same calendar, so the sky on a given day is always the same.
- Lost Property keeps pace with the station, so waiting can't bring it any nearer.
- The flight goes in steps of one day, and light, distance and speed are read once a day. Those are rules of the game, so that friends' links keep their flights. A sail can gain or lose up to half a day's push at a shadow's edge, and nothing counts that happens between two readings.
- The tilt goes up to 80° either way. Facing the sun, the sail feels 6% of the sun's pull. Some of the push is always outward, so at a slight backward tilt the suitcase swings wide before it winds in.
- A parcel is handed over when its first close and gentle pass stops drawing nearer, or is about to get too fast. A wait that has begun by the express day ends on that day at the latest, so it never costs a gold stamp. The voyage ends at the handover, and the sail may still be open.
- For a miss, the speed of arrival is the speed at the closest approach.
- The label rounds up, so a miss never reads as if it had met the limit. "Kilometers or miles" has the one exception, which is for readings within a limit.
- A suitcase is scorched within 0.2 AU of the sun, and lost beyond the chart's rim.
- Picking up another parcel finishes and records a toss that's in flight. A toss that's cut off by a reload is dropped, but its settings are kept.
- Only recording a finished toss changes the stamps and logbooks, and changing the settings never does. Saved rows and stamps aren't judged again, so one from before the wait ended on the express day may say "Delivered" for a plan that would now earn gold. Tossing it again adds a new row.
- The page opens with the parcel whose suitcase was last set or tossed. Open tabs each have their own settings, and the latest for each parcel are the ones that are kept. A link replaces its parcel's.
- A tab that's still running a version from before the leaving day drops the saved leaving days when it saves.
- If the saved stamps and logbooks can't be read, the page says so and starts afresh. The next toss moves the old text to "histories.unread" in the browser's storage.
- Saves are in the browser's local storage, which has two limits. If two windows end a flight within a few milliseconds of each other, one toss can be lost. A browser that's killed can lose its last minute of saves.

## The code

Everything is in site/src, with each file's tests and styles beside it.

- **Rules,** with no vars or views: `sail`, `orbit`, `worlds` and `shadows` are the physics. `flight` flies a `plan`, `delivery` judges it, and `voyage` joins the two for one of the `parcels`. `pencil` flies one without judging it, for looking ahead. Then come `playback`, `history`, `advice` and `link`, and `desk` has the rules for the player's moves.
- **State:** `courier` holds the desk and saves the histories, `shelf` saves the settings, and `unit_switch` draws the switch and saves its choice.
- **Views:** `app` lays out the `stamps`, the `planner`, the `stage`, the `travel_label`, the clerk's `note`, the `gauges` and the `logbook`.

It uses Stet's look, icons, tabs, range slider, dialog, toasts, shortcuts and data table. It leaves out extra/zoomable, because each chart is scaled to its whole route, and a zoomed view would lose the suitcase within a second. It leaves out tooltips, because all but the play and skip buttons have their words on them.
