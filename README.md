# Make the Sun Rise Twice

Throw and spin a small planet, then stand on it to see whether you've made the strange day that was ordered. There are eight commissions, from a double sunrise to three noons in one day.

    stet run --watch    # serves the page
    stet test           # needs Node 22.15 or later, and Chromium
    stet release        # writes the site to site/dist

It's written in Stet, whose pages are experimental. It has only been tried in Chromium.

## How to play

Choose a commission. Twist the close-up of the planet to set its spin, and drag its cottage into place. Then drag the arrow in the view from space, and let go. The sliders and the Throw button do the same by keyboard. Pink marks where the sun runs backward.

The cottage watches for three years, and then you get the verdict, which you can skip ahead to. It marks the events that it rests on, and "Show me" plays them again. Drag along the timeline, or click an event, to go back to it. Crowns and winning throws are kept in the browser, the throw that you're tuning outlasts a reload, and the link button copies a throw for a friend.

## The rules

- Sunrises and sunsets strictly alternate in the record.
- A commission is judged only from the record's ordered events and their times. Its letter gives the terms, and it pays once.
- A throw that escapes or hits the star is reported at once, and earns nothing.
- The reason for a miss never says anything that the record contradicts.
- Pink marks where the sun goes against its drift over the whole year, and what the page says about it agrees with where it's drawn. From one turn a year upward, it's where the planet hurries. Below that it's where the planet is slow, and the forecast says so.
- A sunrise is undone when the next sunset is on the same horizon. If the sun turned back but never rose twice running on one horizon, a missed double sunrise gets the date of the first undone sunrise and what came next, or is told that there was none. So does an encore with no double sunrise.
- Only those reasons come with advice. It's to move the cottage if any of its 360 places would give a double sunrise with the same speed, heading and spin, and otherwise to change the spin or the orbit.
- If no sunset follows an encore's marked double sunrise, it's told that the three years ended before that day did, and not how the day ended.
- A letter's hint is general, and doesn't depend on the throw.
- A reload brings back the commission and the throw as they were last set, with the planet in hand. It never pays for a flight whose verdict wasn't reached.
- A drag that's canceled, or cut short by a reload, puts the settings back, on a slider too. If it had called the planet back, the planet stays in hand.
- Each tab keeps its own throw, and tuning adds no steps to Back. A link gives that link's throw, and an unreadable one gives a notice and the opening throw. With no link, a tab gets the throw that it last tuned, or else the opening one.
- A link leaves the address once the commission or the throw is changed. The tuning is then in the tab's session storage, as a link's code under the key `tuning`, and is ignored if it can't be read. If the browser won't store it, the address follows the throw instead, and may lag a moment behind a long drag.

The brief left these open:

- A year is one orbit, of 52 weeks, and spin is set in turns a year. The cottage is on the equator, and the planet has no tilt. East is counterclockwise from the cottage, whichever way it spins.
- The sun rises or sets when its center crosses the horizon. It's noon while it's within 15° of overhead.
- A sun that starts exactly on the horizon is up at 06:00 and down at 18:00. So `endless_day.300.90.110.90` never sees a sunrise, though its mirror image, `endless_day.300.270.-110.270`, wins.
- A sun that only touches 06:00, 11:00, 13:00 or 18:00 as it turns can count as crossing it. So `three_noons.300.150.50.195` wins.
- A planet has escaped once it's four times as far away as it started, even if it would have fallen back in the end, as a sideways throw from 38.0 to 42.4 km/s would. The star's radius is a tenth of that starting distance.
- A double sunrise or sunset has to fit in 26 weeks. If they're all slower, the reason says how long the quickest took.
- Noons count only in a day that runs from a sunrise to a sunset. If one that the watch cut short had more, a missed "Three noons" says so.
- A throw is judged for the commission that's chosen. Changing either one before the verdict calls the planet back, unpaid.
- "Watch your winning throw" replaces the four settings.
- A saved award that's damaged or repeated is left out, the rest are kept, and the player is told. The next win sets the old text aside, under the key `ledger.replaced`, or `ledger.unread` if it wasn't a list of awards at all.
- An award that can be read is trusted, even if it was written by hand. It's never judged again.
- If a win can't be saved, the player is told, and the next verdict tries again. But a tab whose save failed never overwrites another tab's win. If another has saved meanwhile, this one saves nothing more until it's reloaded, which loses its unsaved wins.
- A win can be lost if the browser is killed just after it, or if two windows win at the same instant.
- The pictures aren't to scale. The planet is far too large, a nearer sun rides a smaller arch, and time slows down near the star. None of that touches the record.

## Dragging and scrolling

- Scrolling the page never changes the throw, throws the planet or calls it back.
- A swipe up or down from a slider or the strips only scrolls, and a flight or a verdict carries on. A tap sets them, and so does a finger once it has gone 16 pixels sideways. A pen counts as a finger.
- In the view from space, a finger that starts within a fingertip of the arrow or the planet in hand aims in any direction. That's 40 pixels from the line between the planet's middle and the arrow's tip. Anywhere else there, or once the planet has been thrown, a swipe up or down only scrolls, and a sideways drag aims. The mouse aims from anywhere.
- A finger doesn't set a slider or aim if it lands to stop the page from gliding. Nor does one that lands while another is down, unless it's on the arrow.
- Dragging the cottage through an angle moves its start by that angle, to the nearest degree, whenever and by whatever part it's held. The first degree calls the planet back, and the close-up then shows the cottage at its start.
- The close-up is turned in every direction, so the page can't be scrolled from it.
- A tap on the strips moves time, even if it was only meant to stop the page from gliding.

## The report

- A throw opens with "Off it goes", and its speed and heading as the sliders give them. After that the report gives the latest event, until the verdict.
- However the planet is thrown, the page scrolls just enough to bring the report's words wholly into sight. It doesn't scroll if they're in sight already, nor during a drag, nor for later lines or the verdict. So on a phone a verdict can be below the screen, as it's longer than the opening line. A first win's can be wholly below it, since that adds a button to the letter above.
- A throw that escapes or hits the star is still reported at once, so it has no "Off it goes". Its report ends with its speed and heading instead.
- While time plays, each line stays for at least a second of the player's clock, in fast forward too. Then the report moves on to the latest event, and drops those in between. Two events that read the same are one line.
- The verdict doesn't wait, and nor does calling the planet back or tuning it. Pausing or moving time by hand at once gives the latest event at that moment, or the opening line if there's none. If Play follows, that line keeps what's left of its second.
- A line that was kept waiting never replaces a newer one, and never outlives its throw. The pictures, the strips and the list don't wait.
- A screen reader gets the same lines as the screen.

## The evidence

A verdict marks some of the record's events, on the strips and in the list. Judged by themselves, the marks get the same verdict as the whole record, and a reason's dates and figures are those of its marks.

| The verdict | Its marks |
|-|-|
| A double sunrise, or one that's too slow | Its three crossings |
| An encore, or one whose sunsets are too slow | Its six crossings |
| An encore that lacks its double sunset | The first double sunrise that fits in 26 weeks |
| A sunrise that sank back | It and that sunset |
| "Never undid a sunrise" | Every turn |
| A lingering noon, or the best noon | That noon's beginning and end, and its day's sunrise and sunset |
| Three noons, or the best day | The day's sunrise and sunset, and every noon's beginning and end between them |
| A day without end | The last sunrise |
| Two dawns, dawn in the west, a shy sun, or yearly counts | Every sunrise |
| Any other reason with a date | That event |
| Any other reason | None |

- A win's evidence is the earliest that meets the terms. A miss's is the quickest or the best, and the earliest of those whose figures tie as they're shown.
- Nothing is marked before the verdict. Then the list scrolls to the first mark, and the verdict, its buttons and its marks stay, wherever time is moved, until the planet is called back or thrown again.
- A verdict with marks has "Show me". It plays from a week before the first to exactly a week after the last, kept within the three years, and pauses there. It brings the cottage's view into sight, and the list keeps the current event in view. Fast forward applies, and pressing it again starts over.
- Pausing, or moving time by hand, ends the showing, and Play then runs on as usual. Looking again never pays.
- A double sunrise or sunset whose three crossings are marked, however slow, gets a spyglass if the sun turns back in it by less than two hours on the sundial. That's measured before the sundial rounds to minutes.
- The spyglass is there from a week before the double to a week after it. If two doubles are that near, it's on the nearer.
- It's wholly inside the cottage's view, and clear of the sky's own sun, the cottage and the captions. It hangs on the side that the sun isn't on, over a label that names its horizon and points to it. On a very stretched orbit, the sun can cross the sky in the week before or after a double. The spyglass then changes sides, and shrinks if it has to.
- It enlarges the sun's movement more than its size, so that the two turns are both in sight and at least two sun-widths apart. The sun shows dimly through the sea, and has a pink rim while it runs backward. Its center is above the horizon exactly when the record has the sun up. Sky and sea have one scale, so a sun that barely rose is seen to barely rise. A sun that's very near, or turns back a long way, is drawn smaller in it than in the sky, so that both turns fit.

## What's proved, and what's tested

Each list below is proved by `stet prove`, and the text after it says what's only tested. The proofs say that an answer is right when one is given. That the page never stops with an error instead is only tested.

### The record

- In every record, sunrises and sunsets alternate, and the events are in order of time.
- Each sunrise, sunset, and beginning or end of noon is dated to a moment at which the computed sun does just that, on the horizon that it names.
- When the three years end, the record and the computed sun agree on whether it's night, morning, noon or afternoon.

It's only tested that the sun's place and its turns are computed rightly, that the record misses nothing, and that the right throws are found to escape or hit the star. Orbits, escapes and collisions are compared with a step-by-step model of gravity, and one day with Mercury's. A lookout with its own geometry checks each event, and looks four times a week for any day, night, noon or turn that's missing.

### The judge

- Each of the eight commissions is accepted exactly when the events meet its terms, whatever the events are.
- No commission is accepted without a sunrise.
- Any place that the search behind "Try moving the cottage" finds would give a double sunrise. The search checks that on every call, by asking the judge.

The terms are those in rules/terms.stet. That they mean what the letters say is for a reader to check, helped by hand-written cases, and a test fails if a letter's terms are reworded. Tests show that each commission can be met, and hold the reason for every kind of miss against the record. That the search never overlooks a place, and that the advice follows what it found, are tested against a trial of all 360.

### The report

- Each throw that stays in orbit starts with the opening line, and with a fresh second.
- While time plays, a line is kept until it has had its second. Two events share a second only if they're of the same kind, and within a week of each other.
- When the line is updated after its second, or while time is paused, it becomes the latest event at that moment, or the opening line if there's none.
- Updating the line never moves time or holds it up.

It's only tested that the page updates the line on every frame and every move of time, with the page's clock and the throw's own record, and that it shows that line. That the verdict, a loss and calling the planet back don't wait is only tested too. A screen reader's text is read back from the page, but no real screen reader has been tried.

### The evidence

- A verdict's marks are events of the record, and judged by themselves they win or miss just as the whole record does.
- A showing starts a week before the first mark that it's given and ends a week after the last, kept within the three years. It never runs past that end, and it pauses by itself only there. Pausing or moving time by hand ends it.
- Moving time never undoes what's been seen, and a watch is completed only once.

Finding the marks is only tested, against a separate model, on random throws and on suns that wander at random. The proof alone would allow a miss with no marks, or a win whose marks aren't found, which would be an error on the page. It's also only tested that a reason's figures are those of its marks, that "Show me" is given the first mark and the last, that time runs forward as it plays, and that the verdict and the purse stay as they were.

Nothing about the spyglass is proved. Tests on random throws check its two turns, and that its sun is up exactly when the record says. Tests on random suns and sizes of view check that it hangs clear of the sun. Its pixels, its place at six sizes of window, and that it's clear of the sun through four showings are read back from Chromium. That it enlarges the movement more than the size is only reasoned, in draw/spyglass.stet.

### The winnings

- The ledger pays a commission's fee exactly when the judge accepts the throw and it hasn't been paid before. A throw that's found to be lost leaves the ledger as it was.
- An award keeps the throw that won it, and paying for one commission never drops or changes another's award.
- The crowns are the fees of the commissions that have been paid, each counted once.
- The page asks the ledger to pay only once the three years have been seen or skipped, and only for the commission that's chosen and the throw that's set. Nothing else on the page can pay, or write to the saved winnings.
- Changing the commission or the throw calls the planet back, and each throw is watched from its start. A throw that's found to be lost is lost from the moment that it's thrown, and is never watched.

The proof about the page covers every handler, and relies on Stet's experimental model of pages. It doesn't say that the page ever does pay. That's tested, by playing all eight commissions. Saving the winnings and reading them back are only tested too: that earlier awards outlast a save, in one tab and in two, and that a damaged award costs no sound one. A saved award isn't judged again.

### Links and reloads

- A link's code reads back as the very commission and throw that it was written from.

That a tab keeps its latest commission and throw, and brings them back in hand after a reload, is only tested, on random sequences of what a player can do to the throw and the address. A reload of a page that Back woke from the browser's cache has only been tried by hand.

### What the page shows

No proof says what the page shows. Its reports of a loss or a verdict, its marks and scrolling, its figures and pictures, that those agree with the record about day and night and with the forecast about the pink, interrupted drags, and copying and opening a link are only tested.

So are the rules for dragging and scrolling, and that a throw's report comes into sight. Swipes are tried from the sliders, the strips and the view from space at each stage of a throw, under Chromium's emulated touch. A touch that stops a glide has only been tried by hand there. No real phone or pen has been tried.

## The code

In site/src, rules/ has the physics, the record, the judge, a verdict's evidence, the search for a better cottage, the round that's being played, the report's line and the ledger, with no page in them. terms.stet and faithful.stet there say what the judge and the record are proved against. words/ has what the page says, draw/ paints the canvases, and views/ has the markup. game.stet and hand.stet hold the state, swipe.stet tells a scroll from a sideways drag, tuning.stet opens a link and keeps the throw for a reload, and app.stet has the claims about when the page pays.

The page uses Stet's look, icons, tabs, dialog, toasts and tooltips. It leaves out three parts that might have fitted:

- extra/data_table, since the record is a list with one true order, and isn't for sorting or filtering.
- extra/panes, since the two views line up with the panels under them, and stack on a phone.
- widgets/shortcuts, since the only keys belong to the control or the drag that's in use.
