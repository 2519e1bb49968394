# Reviews

Bugs 3 and 6 are still open. Bugs 1, 2, 4 and 5 have been fixed, and so have the short day slider and the tablet's logbook.

## 2027-01-08, after "Read it in miles"

I played the built site in Chromium, with real key, mouse and touch events. "A phone" is Chromium's mobile emulation at 390 by 800, with touch. No real phone was tried. Plans are strength, direction, tilt, opens after and folds after.

### Bugs, worst first

**1. On a touch screen, a toss can fly other settings than the pencil line showed.**

- **Input:** On a phone, set Mars to 3000 30 50 110 390. Tap "Leaves day" and type 100, without Enter. Drag its slider to 190 with a finger, look ahead, and tap "Toss the suitcase".
- **Right:** It leaves on day 190 and is Express on day 422, as it is if nothing was typed. The drag came last, and README.md says that looking ahead shows just what a toss would.
- **Seen:** The slider, the calendar and the saved settings go to day 190, and looking ahead shows the suitcase inside the green ring. But the field still says 100, and the toss leaves on day 100 with no warning. It's Too far, at 45.9 million km, and the settings go back to day 100. "Tilt" and "Folds after" do the same, even after a second drag of the tilt. With a mouse, the slider wins.

**2. On a phone, the page scrolls sideways once a toss has ended.**

- **Input:** The ticket's case 6. On a phone, choose miles, set Lost Property to 300 0 0 0 0, toss it and skip to the end. Wait five seconds, and swipe left on the chart.
- **Right:** The ticket says that "the page doesn't scroll sideways".
- **Seen:** The page grows from 390 to 434 px wide, and the swipe moves it 44 px. That hides most of the Play button, the word "Day" and the left edge of the suitcase. Picking another parcel put it right. It's the same in kilometers and at 360 px. It doesn't happen before the toss, or with reduced motion.

**3. A toss in one tab can change the settings in another.** This one is small.

- **Input:** In a fresh browser, open two tabs on Mars. Leave the first at 500 30 35 20 520. In the second, set 800 60 35 65 650, toss it and skip to the end.
- **Right:** The first tab stays as it was, since README.md says that "open tabs each have their own settings".
- **Seen:** Its settings jump to 800 60 35 65 650 when the other tab's flight ends.

### For the owner to decide

README.md names each of these gaps. They can all cost a player something.

- **A link replaces its parcel's settings without asking.** I set Mars to a route without tossing it, and opened a Mars link. The link's settings were saved over mine, and the page has no way to bring mine back.
- **One unreadable logbook row takes away every stamp.** With a bad tilt in one Venus row, Mars's gold stamp went too. The page warns, and keeps the old text, but a player can't restore it.
- **A killed browser loses a new stamp.** I killed it a second after a gold delivery, and the stamp was gone.
- **A reload in flight drops the toss,** even one that was going to earn gold. Its settings are kept, so it can be tossed again.
- **Two windows that end a flight at the same moment lose a toss.** One of the two was lost in each of ten tries, and none when they were 10 ms apart.

No rule covers this one. On an upright tablet, 768 px wide, the day slider is only 58 px long, and the logbook's figures have no headings.

### What else I tried, and found no bug in

- The ticket's cases 1 and 4, every parcel's limits in miles, and case 5's link in miles.
- 300 tosses, opened by link, against a separate integration of my own. They covered all six parcels and all six postmarks. Every postmark agreed, and every arrival was within 200,000 km. Six arrival days differed, five by one day and one miss by four. Every label in miles was within a last digit.
- 2,100 random steps with 149 tosses. After each step I compared the fields, sliders, locks, calendar, label, logbook and saved settings.
- Odd numbers in a field, damaged links, links at the limits, saved settings past a parcel's last day, and shortcuts from a control that's just been locked.
- Full storage, where the page warns that it couldn't save.
- A tab from before the leaving day, rebuilt with today's toolchain. It said that it couldn't save, and the leaving days were kept.

### The proofs

In a scratch copy I made four slips at once, and all 110 claims were still proved. The switch reset the tilt and skipped the flight, a look wiped the saved settings, the pencil line ignored the settings, and "Use again" set a plan past the parcel's last day. README.md read as if the proofs ruled those out, so the next commit corrects it.

## 2027-01-08, a second look

I played the same code in Chromium, and looked where the review above didn't. Its three bugs are still open. "A phone" is again Chromium's emulation with touch, at 390 by 800 unless I say otherwise. No real phone was tried.

### Bugs, worst first

**4. On a phone, scrolling down to the toss button can change the settings.**

- **Input:** Open `?toss=marmalade_3000_30_50_110_390_190`, and dismiss the message. Put a finger halfway along the "Leaves day" slider, away from its thumb, and swipe straight up to scroll. Tap "Toss the suitcase".
- **Right:** The page only scrolls. The toss leaves on day 190 and is Express on day 422, since a link gives "exactly the sender's settings" and the player set nothing.
- **Seen:** The page scrolls, but the leaving day jumps to 400 and is saved, and its field ends up hidden under the chart. The toss is Too far, at 187.0 million km. There's no undo, so a route that hadn't been tossed is lost. The strength, tilt and timer sliders do the same. Of 23 swipes that began 10 px apart under the playback speeds, six changed a setting. A bare slider in Chromium does this too, but here the player has to scroll past the sliders to toss.

**5. On a narrow phone, the settings can't be read.**

- **Input:** On a phone 320 px wide, open `?toss=ice_1500_150_-35_40_200`.
- **Right:** Strength reads 1500, Direction 150 and "Folds after" 200.
- **Seen:** Each shows only its first digit, as "1.", "1…" and "2…". At 344 px, figures of four characters are still cut off. From 360 px, all fit.

**6. A toss that's ignored still saves over newer settings.** This one is small.

- **Input:** Open bug 4's link, press T, and pause with P. In a second tab, set Mars's tilt to 12. In the first, press T again, and then S. Reload the second.
- **Right:** The tilt is 12, as it is without the second T. README.md says that a second toss in flight is ignored, and that the latest settings are the ones kept.
- **Seen:** The tilt is back at 50.

### For the owner to decide

- **One unreadable saved setting resets every parcel's settings, with no warning.** With a bad tilt saved for Venus, Mars's untossed route went too. Unreadable stamps do get a warning.
- **On a phone, the chosen parcel's stamp can be out of sight.** A comet link opens with Mars, Venus and Mercury showing, and none of them chosen.
- **If copying is refused, a long link spills out of its message on a phone.** With bug 4's link, the × is almost off the screen, and at 360 px it's wholly off. The message never times out, though a swipe dismisses it.
- **The day slider is short on more screens than the tablet.** It's 81 px on a phone on its side, 844 by 390, and 57 px in a window 1110 px wide.

### What else I tried, and found no bug in

- The clerk's tips from 120 scattered plans, 20 for each parcel. Each was delivered within seven tosses. A tip for Ceres took 0.4 s, or 1.7 s with the processor slowed six times.
- Sorting the logbook both ways by every column, and then "Use again" and another parcel.
- A number that's typed but not entered, followed by another parcel, the dial, "Both later" or "Copy a link".
- The timer's thumbs when they meet or are at either end, the dial in each direction, and double clicks on the toss and tip buttons.
- The tab order, a held Enter, Caps Lock, and the shortcuts after the tip, the handbook and other controls have had the focus.
- Back after a link and in mid-flight, a link with extra parameters, and the page at a deeper address.
- Storage that's blocked, cleared while the page is open, or full and then freed, and stamps that are damaged twice.
- Forced colors, and the handbook on a small phone.
