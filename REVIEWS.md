# Reviews

## 2027-01-09, after "Give me time to read the report"

**No bug was found.**

### What was tried

On the built page in Chromium, with a real clock, mouse, keys and emulated touch:

- **The report's pace,** through whole flights at normal speed and in fast forward, and for a few seconds on a processor slowed six times. Each line lasted its second, to within a millisecond, unless the verdict replaced it. In four random sessions of throwing, pausing and moving time, a paused report always gave the list's current event.
- **The spyglass,** after every frame of twelve showings and of jumps through the list, in windows from 320 to 1366 pixels wide. It never touched the sun or left the view.
- **Saving,** with storage full, then freed, and with it blocked, in two tabs, and after Back woke a page in mid-flight. Only the first case below lost a win that could have been saved.
- **Odd input:** double clicks and taps on Throw, a drag let go outside its picture, broken links, the slowest and fastest throws, and a large font.

Outside the page, 2,665 random throws whose sun turns back were judged for all eight commissions, at each of the cottage's 360 places. Nothing panicked, every spyglass had one turn on each side of its horizon, and the search for a better cottage never overlooked a place.

No real phone or screen reader was tried.

### For the owner to decide

Each of these was seen, and looks deliberate or is a matter of taste. The worst is first.

1. **A tab whose save failed can lose all its later wins too.** With storage full, win `encore.267.90.150.0`. Free the storage, and win `two_dawns.300.90.300.0` in a second tab. Then win the double sunrise in the first. It shows 70 crowns, and after a reload 10, though there was room to save all 80. README.md gives this rule. The notice says only "Your changes couldn't be saved on this device."
2. **On a phone, a drag can still leave the player not knowing what they threw.** At 390 by 800, the page opens with the arrow in sight, but the report's text starts 80 pixels below the screen. A drag from there doesn't bring it into view, and "Thrown at …" can be gone in a second. The ticket's rules are met, but its complaint stands unless the player scrolls down first.
3. **A canceled drag still costs the flight or the verdict.** At the verdict of `encore.300.62.215.51`, start a drag in the view from space, and press Escape. The throw is put back, but the report says "Ready to throw", and the verdict is gone. README.md says that a canceled drag "leaves no trace", which is true only of the settings.
4. **Mirror images can get different verdicts.** `endless_day.300.270.-110.270` earns 30 crowns, and `endless_day.300.90.110.90` is told "The cottage never saw a sunrise." Both suns start on the horizon and climb. README.md gives this rule.
5. **A planet that would come back is said to have escaped.** `encore.380.90.150.0` is on a closed orbit, and earns nothing. README.md and the help give this rule.

## 2027-01-09, a second look

**One bug was found.**

### The bug: on a phone, scrolling from a slider overwrites the throw

- **Input.** At 390 by 800, with touch and an empty purse, open `encore.267.90.151.0`. Tap "Decrease spin", which makes it a winning throw, and tap Throw. Scroll until the sliders are at the foot of the screen, where a thumb would start its next swipe. To get to the timeline, swipe straight up from the Spin slider's track, three tenths of the way along it.
- **The right answer.** The page scrolls, the spin is still 1.50, and the flight goes on. The browser cancels that touch in order to scroll, and README.md says that a drag that's canceled leaves no trace. The owner asked for that rule, and called lost tuning "real work". A swipe up or down from the timeline's strips does leave time alone.
- **What it did.** The page scrolled, but the spin also jumped to "1.85 a year, backspin", and the planet was called back, unpaid. A reload gave the new spin, and nothing brings back the old one. All four sliders do this.

That was under Chromium's emulated touch, where a bare slider on an empty page jumps too. With a mouse, a slider's drag also keeps its value after Escape, or after a reload in mid-drag.

### What was tried

On the built page in Chromium:

- **7,635 throws against a separate model** of the orbit and the eight commissions, leaning toward very stretched orbits, round-numbered spins and suns that start on a line. Every loss, verdict and purse agreed. So did every listed event and its week, but for one turn at the very instant of the throw, which the page leaves out. No verdict took a tenth of a second.
- **Tuning:** dragging the cottage before a throw and after one, swipes that start on the controls, two fingers at once, and a second mouse button in mid-drag.
- **Getting work back:** Back and Forward between two tuned links, with the browser's cache of pages and without it, links with extra parts, the real clipboard, closing or killing the browser, and two windows that win at once.
- **The rest:** the order of Tab, a held Enter, the help in mid-flight, a frozen tab, forced colors, phones on their side, and windows from 280 to 2560 pixels wide. Memory stayed level through 300 rounds.

No real phone or screen reader was tried.

### For the owner to decide

Each of these was seen. The worst is first.

1. **A tuned throw can be replaced in one move, with no way back.** "Watch your winning throw" overwrites all four settings for good, though it only offers to show something. On a phone, a swipe that starts in the view from space throws instead of scrolling: one upward swipe turned 26.7 km/s at 90° into an escape at 50.0 km/s.
2. **After a flight, a nudge to the cottage moves it a long way.** The opening throw's verdict says "Try moving the cottage." Drag it back by 8° in the close-up, and its start goes from 97° to 251°, since the close-up shows where it stood at the end of year 3. With the planet in hand, an 8° drag gives 89°.
3. **An encore can be told how a day ended when it never did.** `encore.270.90.125.315` gets "There was a double sunrise, but that day didn't end in a double sunset." The sun is still up when the three years end. That's true to the letter, but the reasons for a double sunrise and for three noons say when the watch ran out.
4. **A win can be lost without a notice, in two rare ways.** `encore.267.90.150.0` earned 50 crowns, and the purse had none after the browser was killed two seconds later. After ten seconds, or a normal close, it kept them. And when two windows won different commissions within 5 milliseconds, only one award might be kept. At 20 milliseconds apart, both were. `stet doc PAGES.saving` gives both limits, but README.md doesn't.

The owner has already settled cases 4 and 5 of the review above, and the rule behind its case 1, in the ticket "The help misreads the pink, and a reload loses the throw".
