# Reviews

## 2027-01-08, after "Read it in miles"

I played the built site in Chromium, with real key, mouse and touch events. "A phone" is Chromium's mobile emulation at 390 by 800, with touch. No real phone was tried. Plans are strength, direction, tilt, opens after and folds after.

### Bugs, worst first

**1. On a touch screen, a toss can fly other settings than the pencil line showed.**

- **Input:** On a phone, set Mars to 3000 30 50 110 390. Tap "Leaves day" and type 100, without Enter. Drag its slider to 190 with a finger, look ahead, and tap "Toss the suitcase".
- **Right:** It leaves on day 190 and is Express on day 422, as it is if nothing was typed. The drag came last, and README.md says that looking ahead shows just what a toss would.
- **Seen:** The slider, the calendar and the saved settings go to day 190, and looking ahead shows the suitcase inside the green ring. But the field still says 100, and the toss leaves on day 100 with no warning. It's Too far, at 45.9 million km, and the settings go back to day 100. "Tilt" and "Folds after" do the same, even after a second drag of the tilt. With a mouse, the slider wins.

**2. On a phone, the page scrolls sideways once a toss has ended.**

- **Input:** The ticket's case 6. On a phone, choose miles, set Lost Property to 300 0 0 0 0, toss it and skip to the end. Wait five seconds, and swipe left on the chart.
- **Right:** The ticket says that "the page doesn't scroll sideways".
- **Seen:** The page grows from 390 to 434 px wide, and the swipe moves it 44 px. That hides most of the Play button, the word "Day" and the left edge of the suitcase. Picking another parcel put it right. It's the same in kilometers and at 360 px. It doesn't happen before the toss, or with reduced motion.

**3. A toss in one tab can change the settings in another.** This one is small.

- **Input:** In a fresh browser, open two tabs on Mars. Leave the first at 500 30 35 20 520. In the second, set 800 60 35 65 650, toss it and skip to the end.
- **Right:** The first tab stays as it was, since README.md says that "open tabs each have their own settings".
- **Seen:** Its settings jump to 800 60 35 65 650 when the other tab's flight ends.

### For the owner to decide

README.md names each of these gaps. They can all cost a player something.

- **A link replaces its parcel's settings without asking.** I set Mars to a route without tossing it, and opened a Mars link. The link's settings were saved over mine, and the page has no way to bring mine back.
- **One unreadable logbook row takes away every stamp.** With a bad tilt in one Venus row, Mars's gold stamp went too. The page warns, and keeps the old text, but a player can't restore it.
- **A killed browser loses a new stamp.** I killed it a second after a gold delivery, and the stamp was gone.
- **A reload in flight drops the toss,** even one that was going to earn gold. Its settings are kept, so it can be tossed again.
- **Two windows that end a flight at the same moment lose a toss.** One of the two was lost in each of ten tries, and none when they were 10 ms apart.

No rule covers this one. On an upright tablet, 768 px wide, the day slider is only 58 px long, and the logbook's figures have no headings.

### What else I tried, and found no bug in

- The ticket's cases 1 and 4, every parcel's limits in miles, and case 5's link in miles.
- 300 tosses, opened by link, against a separate integration of my own. They covered all six parcels and all six postmarks. Every postmark agreed, and every arrival was within 200,000 km. Six arrival days differed, five by one day and one miss by four. Every label in miles was within a last digit.
- 2,100 random steps with 149 tosses. After each step I compared the fields, sliders, locks, calendar, label, logbook and saved settings.
- Odd numbers in a field, damaged links, links at the limits, saved settings past a parcel's last day, and shortcuts from a control that's just been locked.
- Full storage, where the page warns that it couldn't save.
- A tab from before the leaving day, rebuilt with today's toolchain. It said that it couldn't save, and the leaving days were kept.

### The proofs

In a scratch copy I made four slips at once, and all 110 claims were still proved. The switch reset the tilt and skipped the flight, a look wiped the saved settings, the pencil line ignored the settings, and "Use again" set a plan past the parcel's last day. README.md read as if the proofs ruled those out, so the next commit corrects it.
