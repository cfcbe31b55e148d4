# Reviews

## 2027-01-09, after "Give me time to read the report"

**No bug was found.**

### What was tried

On the built page in Chromium, with a real clock, mouse, keys and emulated touch:

- **The report's pace,** through whole flights at normal speed and in fast forward, and for a few seconds on a processor slowed six times. Each line lasted its second, to within a millisecond, unless the verdict replaced it. In four random sessions of throwing, pausing and moving time, a paused report always gave the list's current event.
- **The spyglass,** after every frame of twelve showings and of jumps through the list, in windows from 320 to 1366 pixels wide. It never touched the sun or left the view.
- **Saving,** with storage full, then freed, and with it blocked, in two tabs, and after Back woke a page in mid-flight. Only the first case below lost a win that could have been saved.
- **Odd input:** double clicks and taps on Throw, a drag let go outside its picture, broken links, the slowest and fastest throws, and a large font.

Outside the page, 2,665 random throws whose sun turns back were judged for all eight commissions, at each of the cottage's 360 places. Nothing panicked, every spyglass had one turn on each side of its horizon, and the search for a better cottage never overlooked a place.

No real phone or screen reader was tried.

### For the owner to decide

Each of these was seen, and looks deliberate or is a matter of taste. The worst is first.

1. **A tab whose save failed can lose all its later wins too.** With storage full, win `encore.267.90.150.0`. Free the storage, and win `two_dawns.300.90.300.0` in a second tab. Then win the double sunrise in the first. It shows 70 crowns, and after a reload 10, though there was room to save all 80. README.md gives this rule. The notice says only "Your changes couldn't be saved on this device."
2. **On a phone, a drag can still leave the player not knowing what they threw.** At 390 by 800, the page opens with the arrow in sight, but the report's text starts 80 pixels below the screen. A drag from there doesn't bring it into view, and "Thrown at …" can be gone in a second. The ticket's rules are met, but its complaint stands unless the player scrolls down first.
3. **A canceled drag still costs the flight or the verdict.** At the verdict of `encore.300.62.215.51`, start a drag in the view from space, and press Escape. The throw is put back, but the report says "Ready to throw", and the verdict is gone. README.md says that a canceled drag "leaves no trace", which is true only of the settings.
4. **Mirror images can get different verdicts.** `endless_day.300.270.-110.270` earns 30 crowns, and `endless_day.300.90.110.90` is told "The cottage never saw a sunrise." Both suns start on the horizon and climb. README.md gives this rule.
5. **A planet that would come back is said to have escaped.** `encore.380.90.150.0` is on a closed orbit, and earns nothing. README.md and the help give this rule.
