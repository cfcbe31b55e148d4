# Make the Sun Rise Twice

Throw and spin a small planet, then stand on it to see whether you've made the strange day that was ordered. There are eight commissions, from a double sunrise to three noons in one day.

    stet run --watch    # serves the page
    stet test           # needs Node 22.15 or later, and Chromium
    stet release        # writes the site to site/dist

It's written in Stet, whose pages are experimental. It has only been tried in Chromium.

## How to play

Choose a commission. Twist the close-up of the planet to set its spin, and drag its cottage into place. Then drag the arrow in the view from space, and let go. The sliders and the Throw button do the same by keyboard. Pink marks where the sun runs backward.

The cottage watches for three years, and then you get the verdict, which you can skip ahead to. Drag along the timeline, or click an event, to go back to it. Crowns and winning throws are kept in the browser, and the link button copies a throw for a friend.

## The rules

- Sunrises and sunsets strictly alternate in the record.
- A commission is judged only from the record's ordered events and their times. Its letter gives the terms, and it pays once.
- A throw that escapes or hits the star is reported at once, and earns nothing.
- The reason for a miss never says anything that the record contradicts.
- A sunrise is undone when the next sunset is on the same horizon. If the sun turned back but never rose twice running on one horizon, a missed double sunrise gets the date of the first undone sunrise and what came next, or is told that there was none. So does an encore with no double sunrise.
- Only those reasons come with advice. It's to move the cottage if any of its 360 places would give a double sunrise with the same speed, heading and spin, and otherwise to change the spin or the orbit. A letter's hint is general, and doesn't depend on the throw.

The brief left these open:

- A year is one orbit, of 52 weeks, and spin is set in turns a year. The cottage is on the equator, and the planet has no tilt. East is counterclockwise from the cottage, whichever way it spins.
- The sun rises or sets when its center crosses the horizon. It's noon while it's within 15° of overhead.
- A planet has escaped once it's four times as far away as it started, even if it would have fallen back in the end. The star's radius is a tenth of that starting distance.
- A double sunrise or sunset has to fit in 26 weeks. So an encore whose day sets, rises and sets more slowly than that is told that it didn't end in a double sunset.
- A throw is judged for the commission that's chosen. Changing either one before the verdict calls the planet back, unpaid.
- The pictures aren't to scale. The planet is far too large, a nearer sun rides a smaller arch, and time slows down near the star. None of that touches the record.

## What's proved, and what's tested

`stet prove` shows these, for calls that return:

- In every record, sunrises and sunsets alternate, and the events are in order of time.
- A double sunrise, and two dawns a year, are accepted exactly when the events meet their terms.
- A lingering noon is accepted only if the events meet its terms. That it's never wrongly refused is only tested.
- No commission is accepted without a sunrise. The rest of the other five's terms are only tested.
- The ledger pays a commission's fee exactly when the judge accepts the throw and it hasn't been paid before. A throw that's found to be lost leaves the ledger as it was.
- When the search behind "Try moving the cottage" finds a place, the same throw from that place meets the double sunrise's terms. That it never overlooks a place, and that the advice follows what it found, are only tested, against a trial of all 360.

The physics is only tested. Orbits, escapes and collisions are compared with a step-by-step model of gravity, and the record with regular looks at the sky and with Mercury. Tests also show that each commission can be met, and hold the reason for every kind of miss against the record. All that the page does is only tested too: reporting a loss at once, its figures and pictures, interrupted drags, saving, and links.

## The code

In site/src, rules/ has the physics, the record, the judge, the search for a better cottage and the ledger, with no page in them. words/ has what the page says, draw/ paints the canvases, and views/ has the markup. game.stet and hand.stet hold the state.

The page uses Stet's look, icons, tabs, dialog, toasts and tooltips. It leaves out three parts that might have fitted:

- extra/data_table, since the record is a list with one true order, and isn't for sorting or filtering.
- extra/panes, since the two views line up with the panels under them, and stack on a phone.
- widgets/shortcuts, since the only keys belong to the control or the drag that's in use.
