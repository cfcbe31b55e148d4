# Make the Sun Rise Twice

On a planet with a stretched orbit and a slow spin, the sun can stop and run backward. In this game you throw and spin a small planet, and then stand at its cottage to see whether you've made the strange day that was ordered. There are eight commissions, from a double sunrise to three noons in one day.

It's a web page written in Stet, whose pages are experimental. It has only been tried in Chromium.

## Win your first commission

Run this with Node 22.15 or later, and open the address that it prints.

    stet run --watch

1. The page opens on "A double sunrise", with a throw already set. Press "Throw", and then "Skip to the verdict".
2. The report says "The sun turned back, but never undid a sunrise. Try moving the cottage."
3. Move the Cottage slider left until it reads "starts at 03:40". The arrow keys move it a step at a time.
4. Throw and skip again. The report says "Commission fulfilled", three events are marked, and you have 20 of 200 crowns. "Show me" plays those events again.

Then choose another commission. The sliders and buttons all work by keyboard, or you can play by dragging. Twist the close-up of the planet to set its spin, and drag its cottage into place. Drag the arrow in the view from space, and let go to throw. The cottage watches for three years, and the timeline records what it sees, on a strip for each year and in a list. Drag along the strips, or click an event, to go back to it. The link button copies a throw for a friend.

## The rules that must always hold

`stet prove` proves that an answer is right when one is given. That the page never stops with an error instead is only tested, and so is all that the page shows. A rule is proved only if this section says so.

### Sunrises and sunsets strictly alternate in the record

It's proved that they do, and that the events are in order of time. It's also proved that each sunrise, sunset and edge of noon is dated to a moment at which the computed sun does just that, on the horizon that it names. When the three years end, the record and that sun are proved to agree on whether it's night, morning, noon or afternoon.

It's only tested that the sun's place and its turns are computed rightly, and that the record misses nothing. Orbits are compared with a step-by-step model of gravity, and one day with Mercury's. A lookout with its own geometry checks each event, and looks four times a week for any that's missing.

### A commission is judged only from the record's ordered events and their times

It's proved that each commission is accepted exactly when the events meet its terms in rules/terms.stet, and never without a sunrise. A reader has to check that those terms mean what the letters say. Hand-written cases help with that, and a test fails if a letter's terms are reworded.

### A throw that escapes or hits the star is reported at once, and earns nothing

It's proved that a throw that's found to be lost is lost from the moment that it's thrown, is never watched, and leaves the winnings as they were. Finding which throws are lost is only tested, against the model of gravity.

### A commission pays once, and only at its verdict

These are proved:

- A fee is paid exactly when the judge accepts the throw and the commission hasn't been paid before. The crowns are the sum of those fees.
- An award keeps the throw that won it, and paying for one commission never drops or changes another's award.
- The page asks for payment only once the three years have been seen or skipped, and only for the commission that's chosen and the throw that's set. Nothing else on the page can pay, or write to the saved winnings. This proof relies on Stet's experimental model of pages.
- Changing the commission or the throw calls the planet back, and each throw is watched from its start.
- Moving time never undoes what's been seen, and a watch is completed only once.

It's only tested that the page does pay, by winning all eight commissions, and that looking again never pays. Saving the winnings and reading them back are only tested too, in one tab and in two.

### A verdict's marks and reason are true to the record

It's proved that the marks are events of the record, and that judged by themselves they win or miss just as the whole record does. That alone would allow a miss with no marks, or an error in place of a win's. So finding them is tested against a separate model, on random throws and on suns that wander at random. It's only tested that a reason never contradicts the record, and that its dates and figures are those of its marks.

A place that's found by the search behind "Try moving the cottage" does give a double sunrise. That's checked on every call, by asking the judge. That it overlooks no place, and that the advice follows what it found, are tested against a trial of all 360.

### Scrolling never changes the throw, throws the planet or calls it back

This is only tested, at each stage of a throw, under Chromium's emulated touch. A touch that stops a glide has only been tried by hand there, and no real phone or pen has been tried.

### What else is proved

- A link's code reads back as the very commission and throw that it was written from. Keeping those through a reload is only tested, and after Back has woken a page from the browser's cache it has only been tried by hand.
- "Show me" starts a week before the first mark that it's given, and ends a week after the last, both kept within the three years. It never runs past that end, and pauses by itself only there. Pausing or moving time by hand ends it. It's only tested that it's given the right marks, and that time runs forward as it plays.
- Each throw that stays in orbit starts with the report's opening line. While time plays, a line is kept for a full second, which two events share only if they're of one kind and within a week. When it's updated after that, or in a pause, it becomes the latest event, or the opening line if there's none. Updating it never moves time or holds it up. It's only tested that the page updates and shows it, with the right clock and record. No real screen reader has been tried.

## The other rules and limits

None of these is proved, apart from what's said above. They're only tested, and no test has a pen, a glide or a win that's lost at the last moment.

### The planet and its sun

- A year is one orbit, of 52 weeks, and spin is set in turns a year. The cottage is on the equator, and the planet has no tilt. East is counterclockwise from the cottage, whichever way it spins.
- The sun rises or sets when its center crosses the horizon. It's noon while it's within 15° of overhead.
- A sun that starts exactly on the horizon is up at 06:00 and down at 18:00. So the link `/?throw=endless_day.300.90.110.90` never sees a sunrise, though its mirror image, `endless_day.300.270.-110.270`, wins.
- A sun that only touches 06:00, 11:00, 13:00 or 18:00 as it turns can count as crossing it. So `three_noons.300.150.50.195` wins.
- A planet has escaped once it's four times as far away as it started, even if it would have fallen back, as a sideways throw from 38.0 to 42.4 km/s would. The star's radius is a tenth of that starting distance.
- Pink marks where the sun goes against its drift over the whole year, and the page's words agree with its pictures. From one turn a year upward, that's where the planet hurries. Below that it's where the planet is slow, and the forecast says so.
- The pictures agree with the record about day and night, but they aren't to scale. The planet is far too large, a nearer sun rides a smaller arch, and time slows down near the star. None of that touches the record.

### Commissions and misses

- A commission's letter gives its terms, and a general hint that doesn't depend on the throw.
- A double sunrise or sunset has to fit in 26 weeks. If they're all slower, the reason says how long the quickest took.
- A sunrise is undone when the next sunset is on the same horizon. If the sun turned back but never rose twice running on one horizon, a missed double sunrise or encore gets the date of the first undone sunrise and what came next, or is told that there was none.
- Only those reasons come with advice. It's to move the cottage if any of its 360 places would give a double sunrise with the same speed, heading and spin, and otherwise to change the spin or the orbit.
- If no sunset follows an encore's marked double sunrise, it's told that the three years ended before that day did.
- Noons count only in a day that runs from a sunrise to a sunset. If one that the watch cut short had more, a missed "Three noons" says so.

### Marks

A verdict marks these events, on the strips and in the list. A win marks the earliest that meet the terms. A miss marks the quickest or the best, and the earliest of those whose figures tie as they're shown.

| The verdict | Its marks |
|-|-|
| A double sunrise, or one that's too slow | Its three crossings |
| An encore, or one whose sunsets are too slow | Its six crossings |
| An encore that lacks its double sunset | The first double sunrise that fits in 26 weeks |
| A sunrise that sank back | It and that sunset |
| "Never undid a sunrise" | Every turn |
| A lingering noon, or the best noon | That noon's beginning and end, and its day's sunrise and sunset |
| Three noons, or the best day | The day's sunrise and sunset, and every noon's beginning and end between them |
| A day without end | The last sunrise |
| Two dawns, dawn in the west, a shy sun, or yearly counts | Every sunrise |
| Any other reason with a date | That event |
| Any other reason | None |

- Nothing is marked before the verdict. Then the list scrolls to the first mark. The verdict, its buttons and its marks stay, wherever time is moved, until the planet is called back or thrown again.
- A verdict with marks has "Show me", which starts over each time that it's pressed. It brings the cottage's view into sight, and the list keeps the current event in view. Once it has ended, Play runs on to the end of the three years.

### The spyglass

- A double sunrise or sunset whose three crossings are marked, however slow, gets a spyglass if the sun turns back in it by less than two hours. That's measured before the sundial rounds to minutes.
- It's there from a week before the double to a week after. If two doubles are that near, it's on the nearer.
- It's wholly inside the cottage's view, and clear of the sky's own sun, the cottage and the captions. It hangs on the side that the sun isn't on, over a label that names its horizon and points to it. If the sun crosses the sky meanwhile, it changes sides, and shrinks if it has to.
- Both turns are in sight in it, at least two sun-widths apart, even if the sun has to be drawn smaller than in the sky. It enlarges the sun's movement more than its size, which is only reasoned, in draw/spyglass.stet.
- Its sun shows dimly through the sea, and has a pink rim while it runs backward. The sun's center is above the horizon exactly when the record has it up. Sky and sea have one scale, so a sun that barely rose is seen to barely rise.

### The report and time

- A throw opens with "Off it goes", and its speed and heading as the sliders give them. The report then gives the latest event, until the verdict. A lost planet has no opening line, so its report ends with its speed and heading.
- While time plays, each line stays for at least a second of the player's clock, and the events that pass meanwhile are dropped. Two events that read the same are one line. A line never replaces a newer one, or outlives its throw.
- The verdict, calling the planet back, tuning, the pictures and the timeline never wait for that second. Nor does pausing or moving time by hand, and if Play follows, the line keeps what's left of its second.
- A screen reader gets the same lines as the screen.
- Fast forward speeds up a flight or "Show me", but doesn't shorten a line's second. It stays on until it's turned off or the page is reloaded.
- However the planet is thrown, the page scrolls just enough to bring the report's words wholly into sight. It doesn't scroll while the throw is being dragged, nor for later lines or the verdict. So on a phone a verdict can be below the screen, and a first win's wholly so.

### Dragging and scrolling

- A swipe up or down from a slider or the strips only scrolls, and a flight or a verdict carries on. A tap sets them, and so does a finger once it has gone 16 pixels sideways. A pen counts as a finger.
- In the view from space, the mouse aims from anywhere. A finger aims in any direction if the planet is in hand and it lands within 40 pixels of the line from the planet's middle to the arrow's tip. Otherwise a swipe up or down only scrolls, and a sideways drag aims.
- The close-up is turned in every direction, so the page doesn't scroll from it.
- Dragging the cottage through an angle moves its start by that angle, to the nearest degree, whenever and by whatever part it's held. The first degree calls the planet back, and the close-up then shows the cottage at its start.
- A finger doesn't set a slider or aim if it lands to stop the page from gliding. Nor does one that lands while another is down, unless it's on the arrow. But a tap on the strips that stops a glide does move time.
- Escape, a lost touch, leaving the window or a reload cancels a drag of the throw, and puts the settings back. If the drag had called the planet back, it stays in hand. Escape doesn't end a drag along the strips, and time is never put back.

### Links and reloads

- A link gives that link's commission and throw, and an unreadable one gives a notice and the opening throw. With no link, each tab gets those that it last set, or else the opening ones.
- A reload brings them back with the planet in hand, and never pays for an unfinished flight. Tuning adds no steps to Back.
- A link leaves the address once the commission or the throw is changed. The tuning is then in the tab's session storage, as a link's code under the key `tuning`, and is ignored if it can't be read. If the browser won't store it, the address follows the throw instead, and may lag a moment behind a long drag.

### Saved winnings

- Crowns and winning throws are kept in the browser. "Watch your winning throw" replaces the four settings.
- An award that can be read is trusted, even if it was written by hand, and is never judged again.
- An award that's damaged or repeated is left out, the rest are kept, and the player is told. The next win sets the old text aside, under the key `ledger.replaced`, or `ledger.unread` if it wasn't a list of awards at all.
- If a win can't be saved, the player is told, and the next verdict tries again. But it never overwrites another tab's win. If another tab has saved meanwhile, this one saves nothing more until it's reloaded, which loses its unsaved wins.
- A win can be lost if the browser is killed just after it, or if two windows win at the same instant.

## Where things are in the code

    stet test       # runs the tests, which need Chromium
    stet prove      # proves the claims
    stet release    # writes the site to site/dist

The paths in this file are under site/src.

- rules/ has the game with no page in it. observe.stet turns a throw into a record, findings.stet searches that, commissions.stet judges it, and evidence.stet chooses the marks and the reason for a miss. round.stet and playback.stet follow a throw as it's watched, and ledger.stet pays for it.
- rules/terms.stet and rules/faithful.stet say what the judge and the record are proved against. They, the other spec functions and the tests' models look like copies on purpose, so keep them apart from the code that they check.
- words/ has what the page says, draw/ paints the canvases, and views/ has the markup.
- game.stet holds the game's state, and tuning.stet opens a link and keeps the throw for a reload. app.stet lays out the page, and has the claims about when it pays.
- hand.stet tracks every drag, and has the rules in which they differ. swipe.stet tells a scroll from a sideways drag.
- A file of tests is named for its module or its subject. The helpers that they share are in playing.tests, gestures.tests, rules/throws.tests and rules/diary.tests.

The page uses Stet's look, icons, tabs, dialog, toasts and tooltips. It leaves out extra/data_table, since the record has one true order and isn't for sorting or filtering. It leaves out extra/panes, since the two views line up with the panels under them, and stack on a phone. It leaves out widgets/shortcuts, since the only keys belong to the control or the drag that's in use.
