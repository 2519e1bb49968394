# The Suitcase Solar Sail

This is a game about finding a route with nothing but sunlight. You're a courier whose suitcase opens into a mirror sail. You set it, toss it from a space station, and watch its orbit wind toward another world. There are six parcels to deliver, from marmalade for Mars to a comb for a comet.

## Deliver a first parcel

The game is a page of HTML and SVG, written in Stet. With Node 22.15 or later, this command serves it:

    stet run --watch

Open <http://127.0.0.1:8080/?toss=marmalade_3000_30_50_110_390_190>, and press "Toss the suitcase". That link throws the marmalade at 3000 m/s and 30°, with a tilt of 50°. The sail opens after 110 days and folds after 390, and the toss leaves on day 190. In a few seconds the travel label is postmarked "Express", which earns a gold stamp, and it reads:

    Closest approach   5.8 million km, day 422
    Speed of arrival   2.39 km/s
    Arrival day        Day 422

To find a route of your own:

1. Pick a parcel by its stamp. Its label says how close and how gently it has to arrive.
2. Set the suitcase, and the pencil line shows where it will go. A positive tilt spirals outward, and a negative one drops sunward.
3. Slide the day under the chart until the pencil suitcase is on the green orbit. Then slide "Leaves day" until the world comes to it.
4. Toss it (T). You can pause (P), skip (S), rewind or change the playback speed.
5. After a miss, ask the clerk for a tip. A tip may change the leaving day, or offer the almanac's route, which leaves on day 0.

## The rules

### The flight

- The solar system is flat, only the sun has gravity, and nothing collides. The planets go in circles at their real distances, but are drawn far larger than life, and their shadows are as large as they look. The Parasol stays put, and Lost Property keeps pace with the station.
- Every toss has the same calendar. It leaves on a day from 0 to 800, from the station's place and velocity, and its direction is measured from the station's straight ahead. Nothing before that day counts, and playback and the gauges begin on it.
- "Opens after" and "Folds after" count from the toss, and a time past the parcel's last day never comes. Every other day is the calendar's, so leaving later doesn't move an express day or a last day.
- The tilt goes up to 80° either way. Facing the sun, the sail feels 6% of the sun's pull. Some of the push is always outward, so at a slight backward tilt the suitcase swings wide before it winds in. A folded or shadowed sail gets no push.
- Light, distance and speed are read once a day, and nothing counts between two readings. So a sail can gain or lose half a day's push at a shadow's edge. That's a rule of the game, so that friends' links keep their flights.
- A flight ends when it's delivered, scorched within 0.2 AU of the sun or lost beyond the chart's rim, or else on the parcel's last day. The settings are locked until then.

### Delivery

- A parcel has to be both close and gentle on the same day. From the first such day, the recipient waits while the next day is nearer and still gentle, and then takes it, even if the sail is open.
- A wait that has begun by the parcel's express day ends on that day at the latest. So a toss earns gold if it's close and gentle on any day up to and including that one.
- For a miss, the label has the speed at the closest approach. Of two equally close days, it has the earlier.

### Looking ahead

- While the pencil line shows, the day slider looks along it, from the leaving day to its end. The calendar, the worlds, the shadows and the green ring go to that day. A pencil suitcase shows where a toss would be, and whether it would be folded, in shadow or sailing.
- A look gives no distance, speed or verdict, goes on past a delivery, and changes nothing else.
- A look stays the same number of days after the toss, or shows the line's end while that's too short. The number survives new settings and a toss, and goes back to 0 with another parcel, a link or a reload.
- After a toss, the slider winds through that toss until you set the suitcase again. Play and Skip always go to the last toss.

### Kilometers or miles

- The switch beside "How to play" writes the label, the gauges, the logbook and the clerk's remarks in either unit, and changes nothing else. The throw is always in m/s. The switch starts on kilometers and works at any time. One saved choice covers every parcel and open tab, and a link neither carries it nor changes it.
- A mile is 1.609344 km. Figures read like "3.6 million mi" and "5,340 mph", to one decimal and in whole tens. The clerk's distances are to the nearest million.
- Readings are rounded up, so a miss never reads as if it had met its limit. In miles a limit is rounded down, and a reading within it is never written as over it. Mars allows 9.32 million miles, so that and 9.31 are both written as 9.3, and 9.33 as 9.4.

### Saves and links

- The browser keeps each parcel's settings, its last eight tosses, and a stamp for its delivery on the earliest calendar day. The page opens with the parcel that was last set or tossed.
- Only a finished toss changes the stamps and logbooks. Picking up another parcel finishes one that's in flight. A reload drops it, but keeps its settings.
- Once a tab has set or tossed a suitcase, it has its own settings for it. The browser keeps those that were saved last.
- "Copy a link" hands a parcel and its settings to a friend, and replaces the friend's settings for that parcel. The leaving day is the link's sixth number, and is left out if it's 0.
- Old links and saves still open, and any without a leaving day leave on day 0. Saved rows and stamps aren't judged again, so an old "Delivered" may earn gold if it's tossed again, in a new row.
- If the saved stamps and logbooks can't be read, the page says so and starts afresh. The next toss moves the old text to "histories.unread" in the browser's local storage.

### Touch and small screens

- A finger sets a slider only by dragging sideways, from anywhere on it. Its first move is a drag if it's more across than up or down, and otherwise only scrolls. A tap does nothing, since it can't be told from the touch that stops a scroll. A touch on the dial always aims, and never scrolls.
- Whatever you did last to a setting wins. A number that's typed without Enter is entered as soon as you drag a slider, touch the dial, or tap a button or another field. Scrolling leaves it as it is.
- From 320 px wide up, the page never scrolls sideways, every setting shows its whole name and number, and every figure in the logbook has a heading. The day slider is at least 200 px long, and the playback speeds go under it where it needs the room.

## Known limits

- A toss in one tab can change the settings in another tab that has never set that parcel.
- Pressing T in flight saves that tab's settings over newer ones from another tab.
- One unreadable saved setting resets every parcel's, with no warning. One unreadable logbook row takes away every stamp, with a warning.
- If two windows end a flight within a few milliseconds of each other, one toss can be lost. A browser that's killed can lose its last minute of saves.
- A tab that's still running a version from before the leaving day drops the saved leaving days when it saves.
- Settings that come from a save, or from "Use again", aren't checked against the parcel's last day.
- On a phone, the chosen parcel's stamp can be out of sight, and the "wouldn't copy" message can spill off the screen.
- Small errors add up over many laps near the sun. In a one-off run of 400 random plans for each parcel, readings differed from a finer integration by up to 300,000 km for Mercury, and by 5 million km for a Ceres flight that came within 0.25 AU of the sun.
- Stet's pages are experimental. This one has only been tried in Chromium, and never on a real phone.

## What's proved

    stet prove

The proofs are about the rules behind the page. They don't rule out a crash, and those about recording and the switch rest on Stet's experimental model of a page.

- **Sunlight.** Anywhere from 0.01 to 100 AU, an open sail in the light is pushed away from the sun. A positive tilt leans that push anticlockwise, and a negative one clockwise. The push is exactly zero before the sail opens, from the day that it folds, and on any day that it's found to be in a shadow.
- **The flight.** A toss starts from its throw on its leaving day, keeps its tilt and skips no day. Each day's motion is a coast plus the push. It only stops when it's delivered, scorched or lost, or on the parcel's last day.
- **Delivery.** Given each day's readings, a toss is delivered, handed over and Express exactly when the rules under "Delivery" say so. A miss arrives at its closest approach, which is the earlier in a tie. The label has the readings for the days that it names, and no day of the flight was closer.
- **Playback.** No speed, pause or rewind changes a toss's label, and the clock never goes before the leaving day.
- **The lock.** In flight, new settings and a second toss leave the tab's suitcase as it was tossed, and so does another tab's toss. At any other time, both are accepted.
- **Looking ahead.** Given the same settings, a look and a toss have exactly the same place, velocity and light on every day of the toss. Only a mishap or the last day ends the pencil line. A look leaves the settings and the last toss alone, and stays as far ahead until you look again or pick another parcel.
- **Recording.** A toss comes up for recording once, when its flight ends, and never for a replay, a look or a change of settings. A recorded toss goes at the top of its own parcel's logbook, and leaves the others alone. Only a delivery earns a stamp, and only an earlier one replaces it.
- **Figures.** Only the switch chooses the units. Rounding never takes a figure across its limit. A figure in miles is within a last digit of the truth, and is only too low when it reads the same as its limit, which is never more than the real one.
- **Links.** A link's code reads back as exactly its parcel and settings, if "Folds after" is no more than the parcel's last day, and any other code is refused. The starting settings keep to that limit, and so does changing a number or taking a tip.

## What's only tested

    stet test --scripts    # needs Chromium, and Python 3.10 or later

Every proved rule that depends on one of these shares its gap.

- **The physics** is only tested. That covers where the worlds and shadows are, the throw, gravity, the push's strength, measuring distance and speed, and finding a mishap. Tests also check that the shadows match the ones drawn, and that orbits stay anticlockwise and within the proved distances, and wind at the rate that theory gives.
- **The controls and the display** are only tested. Page tests play every parcel through to its label, logbook and stamp, and read back the gauges and the chart. They check the clock's rate and the clerk's words, and that each control, including the switch and the look, does just its own job with the settings on show.
- **Saving and addresses** are only tested. That covers writing a toss to the logbook just once, keeping the settings, stamps and units apart, reading them back, opening old and damaged saves, and opening a link without recording a toss or losing a stamp. Putting a code in an address and taking it out is only tested too.
- **Touch and layout** are only tested, with swipes and drags on every slider, and at widths from 320 to 1920 px.
- **That the game can be won** is only tested. Each parcel has a route to gold, and the clerk's tips deliver it from five different starts.

The physics is compared with reference.tests, a separate and finer integration with its own constants, orbits and shadows. Two whole voyages for each parcel, and five that leave later, have its verdict and arrival day, and stay within 50,000 km and 30 m/s of it. There the reference is told which days are lit. Generated plans are compared a day at a time, shadows included. Twelve voyages are also pinned to the last bit, so that old links keep their flights.

## The code

The page is in site/src, with each file's tests and styles beside it. In a name, `day` is the calendar's, and `elapsed` counts from the toss.

- **The rules** have no vars or views. `sail`, `orbit`, `worlds` and `shadows` are the physics. `flight` flies a `plan`, `delivery` judges it, and `voyage` joins the two for one of the `parcels`. `pencil` flies one without judging it, and `desk` has the player's moves. The rest are `playback`, `history`, `advice` and `link`.
- **The state** is in `courier`, which holds the desk and saves the histories. `shelf` saves the settings, and `unit_switch` the units. `touch` draws every slider, and tells a drag from a scroll.
- **The views** are laid out by `app`, whose style sheet has the rules for each size of screen.
- **Tests of the whole page** are in saving.tests, old_saves.tests and layout.tests, and what tests share is in helpers.tests and routes.tests. The scripts in test/ open the built site, for what page tests can't see.

Spec functions, the proofs' constants, the tests' models and reference.tests are kept apart from the code that they check, so that one slip can't change both.

The page uses Stet's look, icons, tabs, range slider, dialog, toasts, shortcuts and data table. It leaves out extra/zoomable, because a zoomed chart would lose the suitcase within a second. It leaves out tooltips, because all but the play and skip buttons have their words on them.
