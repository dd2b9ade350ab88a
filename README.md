# Ride Return Times

You manage a roller coaster for one simulated day. Guests stand in the walk-up line, or take a free 15-minute slot and come back. The page fills each train, posts the wait, and then shows how the sign compared with what guests endured.

It's written in Stet, whose pages are experimental, and has been tried only in Chromium. There's no server.

    stet run --watch    # serves the page, and needs Node 22.15 or later
    stet prove
    stet test

## Using it

You take over at noon on a busy Saturday. A train of five rows of four leaves every minute.

- **Press a red button** to stop the ride. Missed slots turn pink, and use up the afternoon's free ones. A repair can run over or end early.
- **Clear the lines** during a stop, to send guests off with passes and shut the entrances.
- **Set the merge:** the walk-up line's minimum seats, who gets the rest, and whether return times and the single-rider line are open. The panel warns you if the minimum leaves slots overbooked.
- **Set the sign** to a forecast or to the last rider's wait, with a safety margin if you like.
- **Send in a party of your own,** and follow it on its ticket, where you can put off its return time.
- **Play the day out,** and try it again from 10:00. Each crowd always brings the same guests, and the browser keeps your last 12 results. A reload brings back the tab's day and settings, paused. If the browser's storage is full, they're as they were last saved. A day ends with its tab, and a new tab starts afresh at noon.

P pauses, S skips 15 minutes, and ? opens the guide. A dialog opens at its heading, where Enter does nothing and Escape closes it. Point at a chart for its figures, or Tab to it and use the arrow keys. They keep up with the day, and stay in view until you leave the bar or press Escape.

## An overbooked minimum

Raising the minimum cancels no pass, so a slot can be left with more promises than seats. Return riders can then wait longer than walk-up guests, with no stop at all: up to 74 minutes if you go from 8 to 14 at noon.

The merge panel says by how many guests. For each slot that starts after the present minute, it counts those who are promised it beyond what 15 trains have to promise at the chosen minimum, and adds them up. Stops don't enter into it, and at zero it says nothing. It only warns, and changes nothing in the day.

## Clearing the lines

It works while the ride is stopped and before 20:00, as often as you like. The page says beforehand how many guests would get a pass, and how many would stay.

1. Every party in the return line leaves it with an all-day pass, even if return times are paused or all gone, and counts once in the backlog.
2. The walk-up and single-rider parties are then taken together, longest standing first. Ties go to the walk-up line, and then by place in line. The fewest parties from the front of that order stay, such that every party after them gets a return time, each in turn taking the kiosk's offer, however late. So if there's none for the last party, they all stay. Those who stay keep their places and their waiting time.
3. The walk-up and single-rider entrances shut until this stop ends, and the sign posts no wait. An arriving party takes a return time if it's near enough, or else walks away. The return gate stays open.

Those who were sent out come back like any other holders, but never forget. They ride as return riders, with their wait counted from when they rejoined, and have no part in the sign's score. Restarting takes no pass back.

"Sent out with a pass" counts guests each time, with the average minutes that they had stood. "Hours in line" is all the time that guests stood in any line, counted when they board or are sent out, to the nearest hour. Days that were saved before these existed show "–".

## Half an hour later

While your party holds a pass, this button on its ticket moves its return time back by 30 minutes, as often as you like. That includes a return time from a clearing. The old seats are released at once, and only a stop in the new slot makes the pass an all-day one. From then on the ticket names the time that the party was first given. The crowd never moves its times.

A moved time is a new promise, so it comes only from what's left. The button is disabled, the ticket gives the first of these reasons, and the party keeps what it has, if:

1. The pass is already valid all day.
2. The new slot would run past 20:00.
3. Return times are paused.
4. The new slot would begin before the repair is due to end.
5. The new slot hasn't a free seat for every member, once the party's old seats are released.

A press means just 30 minutes, so it never skips a full slot.

A pass becomes an all-day one when a stopped minute of its slot has passed, so it can still be moved in the minute that the stop begins. Of the parties that reach the gate in one minute, a moved one goes behind those who already had that slot.

## The rules, and what's proved

The rules are in site/src/rules/. Beside that folder are the state (console.stet and logbook.stet) and views/. These are proved, for every call that returns:

- **A party rides on one train.** A party is never in two places at once, so it never rides twice. Its train has a seat for every member. It leaves a line only by boarding, or with a pass in a clearing, and the day isn't over until the lines are empty. (day.stet, station.stet, train.stet)
- **No row is overfilled.** (train.stet)
- **The parties at the front of the walk-up and return lines always get the next train,** however large they are, unless a clearing sends them out first. (day.stet, station.stet)
- **A slot that's missed through a breakdown stays valid all day.** If the ride is stopped for any minute of an unused pass's slot, the party keeps the pass until it joins the return line, which it does by closing. Any other pass is kept until it's used or its slot ends, and holds no seats after that. (day.stet, book.stet, pass.stet)
- **Nothing that the manager does costs anyone a pass, and only a clearing takes away a place in line.** Stopping, extending and restarting leave the passes and the lines as they are. Sending in a party adds only that party. (day.stet)
- **Nobody loses their ride to a clearing.** Each party either stays in line with its waiting time, or gets one pass for all its members, which it keeps until it joins the return line. Everyone in the return line gets an all-day pass. "Clear the lines" does nothing unless the ride is stopped and it's before 20:00. (day.stet, clearing.stet)
- **A clearing never sends out a walk-up or single-rider party while another that has stood less time stays.** (day.stet, clearing.stet)
- **A clearing shuts the walk-up and single-rider entrances for just the rest of its stop.** Nobody joins those lines meanwhile, and no wait is posted. (day.stet)
- **Putting off a return time leaves your party one pass for all its members, and changes nobody else's pass or place in line.** A press either moves the pass by just 30 minutes, or changes nothing. It never moves an all-day pass, or one that would then run past 20:00. (day.stet, book.stet)
- **New slots come only from what's left** after the existing promises, the return line and the walk-up minimum. There must be room within the slot, between now and then, and over the rest of the day, counting no seats before a repair is due to end. That holds for the crowd, your own party, a clearing and a moved time, and none is given a slot while return times are paused. A clearing's all-day passes need no room, since they replace places in the return line. Your party gets the slot that it was offered. (day.stet, promises.stet, capacity.stet)
- **The count of overbooked guests is above zero just when a coming slot has more promises than the minimum leaves it.** The exact number, and that the panel shows it, are only tested. (capacity.stet)
- **Trains are loaded by the chosen minimum and merge.** One leaves in each minute that the ride runs. Before the merge shares out any seats, the walk-up line has had its minimum, unless none of its first four parties fits. A party always fits if one row has room for all of it, or two rows together are empty. (day.stet, station.stet, train.stet)
- **The sign is the chosen estimate plus the margin, rounded up,** while the entrance is open. That's what each walk-up guest is told. (day.stet, sign.stet)

The proofs leave out three things:

- **The page.** They cover the simulated day under any settings, and not what the page draws.
- **Needless refusals.** They show that a slot is given or moved only if there's room. That it isn't refused without cause is only tested.
- **How long anyone waits.** A pass gets its party into the return line, where it can still wait an hour or more. That can come after a stop, or without one if the minimum is raised.

## What's only tested

- That the page gives the day the settings that are on the desk, and the page's controls, figures, tables and drawings.
- That every seat that can safely be promised is offered, against a slow model.
- How each merge shares out its seats, when five or six fit rows that are partly taken, and that each line keeps its order behind its front party.
- In a clearing: that no more parties stay than have to, how ties are settled, that the rest get the kiosk's offers in turn, and that those who stay keep their order, all against a slow model. Also the counts that the page gives beforehand, and the two totals.
- That a return time is refused a move only for the five reasons above, against a slow model. Also that the button moves only your own party, and what the ticket says, including that "Moved from" goes on naming the first time.
- That a day comes to an end with every guest accounted for, and that nobody gets in before their slot, or after it without a breakdown or a clearing. The test follows every party through whole days of random stops, clearings, settings, parties of your own and moved times.
- That a chart's figures stay in view and are those of the day as it stands, by pointer and by keyboard.
- That each dialog opens at its top, in four sizes of window.
- That a reload brings back the same day, paused.
- The crowd, the last rider's wait, and the forecast. Your own parties don't change who comes, or their habits.

### How good the forecast is

It's an estimate. The tests play whole days with each crowd, minimum and merge, with no safety margin, the single-rider line open and the settings left alone. They hold it to these limits:

| The day | The most that anyone waits beyond the sign | How far the sign is above the wait, on average |
|-|-|-|
| No stop, and a minimum of 8 or more | 5 min, or 6 at a minimum of 14 | 0 to 6 min |
| No stop, and a lower minimum | 5 min | 0 to 10 min |
| A 50-minute stop at 12:00, 15:07 or 18:20, for those who join once it has begun | 7, 13 and 4 min | 0 to 11 min |
| The same stops, with the lines cleared as they begin | 12, 18 and 4 min | 0 to 9 min |
| Any stop at 19:00, 19:15, 19:30 or 19:45, likewise, tried with a minimum of 4, 8 or 14 | 5 min | From 2 min below to 6 min above, or 10 at a minimum of 4 |
| Return times paused, tried with Returns first and a minimum of 4 or 14 | 5 min, or 12 for the rush at opening, who all read one sign | 0 to 3 min |

These are the worst cases of just those days, and not bounds for others. One extra guest can move them by several minutes, and a 50-minute stop at 13:00 or 15:40 reaches 21 minutes on Holiday crush at a minimum of 4.

On a day with no stop, up to 40% wait a little longer than they were told, which is at a minimum of 14. A low minimum with Returns first errs the other way, and on Holiday crush about half board more than ten minutes early. The forecast can't foresee a stop, a repair that runs over or a change of settings, so there's no limit for those who are already in line then.

## Where the brief was silent

- The lines close at 20:00. Everyone who's in one rides, even if a repair runs past closing. If they're empty, the day ends then.
- The plan counts on 18 of a train's 20 seats, since parties leave gaps. Its backlog is the all-day passes, the return line, and promises that their own slot can no longer carry. That takes the earliest spare seats, so raising the minimum never cancels a pass.
- The front party of the return line boards first, then the walk-up minimum, then the merge, then single riders. The loader looks four parties down a line for one that fits. If none does, that train can give the walk-up line less than its minimum, as about one in five does at a minimum of 14.
- A party of five or six takes two neighboring rows.
- Guests walk away if the sign is too high for them, but never leave a line by themselves. About one party in 17 forgets its slot, which then lapses. All who have an all-day pass come back.
- The forecast expects the return times that are still on offer to be taken, unless they're paused. It expects those with all-day passes back within an hour of the repair, and by closing at the latest.
- A stop that's called off in the minute that it began is forgotten, unless its lines were cleared. Then it counts as a repair that has just ended, so those with all-day passes drift back, and don't all return at once.
- The sign has no built-in margin, and changes once a minute, so the whole rush at opening reads one sign. It rounds up to five minutes. It was *fair* to a guest who waited no longer than it said, and at most ten minutes less.

## Stet's parts

The page uses the look, icons, data_table, dialog, tabs, tooltips, floating, list_keys and shortcuts. It leaves out toasts, since all that it has to report is a state that should stay in view, such as a stop or a ticket. This kit has no part for charts, so those are SVG. Their figures are in a floating panel, since a tooltip reads its text only once and hides at any key, and a hover card can't go inside an SVG.
