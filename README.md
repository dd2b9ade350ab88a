# Ride Return Times

You manage a roller coaster for one simulated day. Guests stand in the walk-up line, or take a free 15-minute slot and come back. The page fills each train, posts the wait, and then shows how the sign compared with what guests endured.

It's written in Stet, whose pages are experimental, and has been tried only in Chromium. There's no server.

    stet run --watch    # serves the page, and needs Node 22.15 or later
    stet prove
    stet test

## Using it

You take over at noon on a busy Saturday. A train of five rows of four leaves every minute.

- **Press a red button** to stop the ride. Missed slots turn pink, and use up the afternoon's free ones. A repair can run over or end early.
- **Set the merge:** the walk-up line's minimum seats, who gets the rest, and whether return times and the single-rider line are open.
- **Set the sign** to a forecast or to the last rider's wait, with a safety margin if you like.
- **Send in a party of your own,** and follow it on its ticket.
- **Play the day out,** and try it again from 10:00. Each crowd always brings the same guests, and the browser keeps your last 12 results. A reload loses the day in progress and the settings.

P pauses, S skips 15 minutes, and ? opens the guide.

## The rules, and what's proved

The rules are in site/src/rules/. Beside that folder are the state (console.stet and logbook.stet) and views/. These are proved, for every call that returns:

- **A party rides on one train.** After a train is loaded, each party that was in a line is either still in one or on that train, with a seat for every member. (station.stet, train.stet)
- **No row is overfilled.** (train.stet)
- **The parties at the front of the walk-up and return lines always get the next train,** however large they are. (station.stet)
- **A slot that's missed through a breakdown stays valid all day.** If the ride is stopped for any minute of an unused pass's slot, the pass is valid until closing, and no minute takes it away except by putting its party in line or on the train. (pass.stet, book.stet, day.stet)
- **New slots come only from what's left.** A new pass fits beside the existing promises and the walk-up minimum: within its slot, between now and then, and over the rest of the day. Giving that rule the right minimum, reopening time and length of the return line is only tested. (capacity.stet, book.stet)

## What's only tested

- That every seat that can safely be promised is offered, against a slow model.
- That each train gives the walk-up line its minimum before the merge shares out the rest, and how each merge does that.
- That everyone whose slot a breakdown ran into does ride, and nobody rides twice, over whole days of random stops and settings.
- The forecast, the crowd, and the page's controls, figures, tables and drawings.

## Where the brief was silent

- The lines close at 20:00. Everyone who's in one rides, even if a repair runs past closing.
- The plan counts on 18 of a train's 20 seats, since parties leave gaps. Its backlog is the all-day passes, the return line, and promises that their own slot can no longer carry. That takes the earliest spare seats, so raising the minimum never cancels a pass.
- The front party of the return line boards first, then the walk-up minimum, then the merge, then single riders. The loader looks four parties down a line for one that fits. If none does, that train can give the walk-up line less than its minimum.
- A party of five or six takes two neighboring rows.
- Guests walk away if the sign is too high for them, but never leave a line. About one party in 17 forgets its slot, which then lapses. All who have an all-day pass come back.
- The sign rounds up to five minutes. It was *fair* to a guest who waited no longer than it said, and at most ten minutes less.

## Stet's parts

The page uses the look, icons, data_table, dialog, tabs, tooltips and shortcuts. It leaves out toasts, since all that it has to report is a state that should stay in view, such as a stop or a ticket. This kit has no part for charts, so those are SVG.
