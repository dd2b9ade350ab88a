# Ride Return Times

This page lets you manage a roller coaster for one simulated day, and see what your choices cost its guests. They either stand in the walk-up line, or take a free 15-minute slot and come back at that *return time*. You decide how the two lines merge, and you can stop the ride for a fault. The page fills each train, posts the wait on a sign, and then shows how the sign compared with what guests endured.

## Running it

You need Stet, and Node 22.15 or later. Run this from the project's top, and open http://127.0.0.1:8080.

    stet run --watch

Everything happens in the browser, so the command only serves the page. Stet's pages are experimental, and this one has been tried only in Chromium.

## Playing a day

You take over at noon on a busy Saturday. **The clock is already running,** at a minute each second, so press Pause if you want to look around first.

- **Move the clock** with the buttons at the top, which change its speed, skip 15 minutes or run to the close. From the keyboard, P pauses, S skips and ? opens the guide.
- **Set the merge.** You choose the walk-up line's minimum seats on each train, who gets the rest, and whether return times and the single-rider line are open.
- **Set the sign** to a forecast or to the last rider's wait, with a safety margin if you like.
- **Press a red button** to stop the ride. You can then let the repair run over, end it early, or clear the lines. Guests whose slots are missed turn pink.
- **Send in a party of your own,** and follow it on its ticket.
- **Read a chart's figures** by pointing at a bar, or Tab to the chart and use the arrow keys. The figures keep up with the day, and stay in view until you leave the bar or press Escape.
- **Press New day** to start again from 10:00, with one of three crowds. Each crowd always brings the same guests, so Past days shows what a change of settings did.

The day waits while a dialog is open. A dialog opens at its heading, where Enter does nothing and Escape closes it.

### Two things to try

Start each in a new tab. Neither depends on the minute at which you begin.

**See what a higher minimum costs.**

1. Press "Run to close". The report says that the lines were clear at 20:17.
2. Press "Look back over the day", and move "Walk-up minimum" from 8 to 14.
3. Press "New day", then "Summer Saturday", and then "Run to close". This time the lines were clear at 20:13.
4. Press "Look back over the day", and open "Past days". The first day had 12,305 riders and 3,499 hours in line. The second had 12,199 riders and 4,699 hours.

**Miss a return time because of a breakdown.**

1. Press "Pause" some time before 13:00, and press the "Take" button under "Send in a party of your own". The ticket shows your slot.
2. Press "Skip 15 min" until that slot starts in 15 minutes or less.
3. Press "Lift motor", and skip twice more. The ticket now says "Valid all day".
4. Press "Run to close", and then "Look back over the day". The ticket says when you rode, and "You used an all-day pass."

## The rules

### Trains and lines

A train has five rows of four seats, and one leaves in each minute that the ride runs. A party always rides on one train, and a party of five or six takes two neighboring rows.

The party at the front of the return line boards first. The walk-up line then gets its minimum, the chosen merge shares out the rest, and single riders fill the gaps. The loader looks four parties down a line for one that fits. If none does, that train can give the walk-up line less than its minimum.

Guests walk away if the sign is too high for them, but never leave a line by themselves. The lines close at 20:00, and everyone who's in one rides, even if a repair runs past closing. The day ends once they have closed and are empty.

### Return times

A party that takes a return time holds a *pass* for its slot. About one party in 17 forgets its slot, and the pass then lapses.

**Every new return time comes only from the seats that are left,** whether it's for the crowd, your own party, a clearing or a moved time. None is given while return times are paused. The plan counts on 18 of a train's 20 seats, since parties leave gaps, and on none before a repair is due to end. From those it takes the walk-up minimum, the existing promises and the *backlog*. The backlog is the all-day passes, the return line, and any promises that their own slot can no longer carry. It takes the earliest spare seats.

**Raising the minimum cancels no pass,** so a slot can be left with more promises than seats. The merge panel then warns by how many guests. For each slot that starts after the present minute, it counts those who are promised it beyond what 15 trains have to promise at the chosen minimum, and it adds them up. Stops don't enter into that count, and at zero the panel says nothing. The warning changes nothing in the day.

### Stops

**Once a stopped minute of its slot has passed, a pass is valid all day.** Everyone who has an all-day pass comes back, by closing at the latest.

A stop that's called off in the minute that it began is forgotten, unless its lines were cleared. Then it counts as a repair that has just ended, so those with all-day passes drift back, and don't all return at once.

### Clearing the lines

You can clear the lines while the ride is stopped and before 20:00, as often as you like. The page says beforehand how many guests would get a pass, and how many would stay.

1. Every party in the return line leaves it with an all-day pass, even if return times are paused or all gone, and counts once in the backlog.
2. The walk-up and single-rider parties are then taken together, longest standing first. Ties go to the walk-up line, and then by place in line. The fewest parties from the front of that order stay, such that every party after them gets a return time, each in turn taking the kiosk's offer, however late. So if there's none for the last party, they all stay. Those who stay keep their places and their waiting time.
3. The walk-up and single-rider entrances shut until this stop ends, and the sign posts no wait. An arriving party takes a return time if it's near enough, or else walks away. The return gate stays open.

Those who were sent out come back like any other holders, but never forget. They ride as return riders, with their wait counted from when they rejoined, and have no part in the sign's score. Restarting takes no pass back.

### Putting off your return time

While your party holds a pass, even one from a clearing, "Half an hour later" on its ticket moves its return time back by 30 minutes. You can press it as often as you like, but a press never skips a full slot. The old seats are released at once, and only a stop in the new slot makes the pass an all-day one. From then on the ticket names the time that the party was first given. Of the parties that reach the gate in one minute, a moved one goes behind those who already had that slot. The crowd never moves its times.

If any of these is true, the button is disabled, the ticket gives the first reason, and the party keeps what it has:

1. The pass is already valid all day, which it isn't yet in the minute that a stop begins.
2. The new slot would run past 20:00.
3. Return times are paused.
4. The new slot would begin before the repair is due to end.
5. The new slot hasn't a free seat for every member, once the party's old seats are released.

### The sign and the totals

The sign shows the chosen estimate plus your safety margin, rounded up to five minutes, and has no margin of its own. It changes once a minute, so the whole rush at opening reads one sign. It was *fair* to a guest who waited no longer than it said, and at most ten minutes less.

The forecast expects the return times that are still on offer to be taken, unless they're paused. It expects those with all-day passes back within an hour of the repair, and by closing at the latest.

"Sent out with a pass" counts guests each time, with the average minutes that they had stood. "Hours in line" is all the time that guests stood in any line, counted when they board or are sent out, to the nearest hour.

### What's saved

A reload brings back the tab's day and settings, paused. If the browser's storage is full, they're as they were last saved. A day ends with its tab, and a new tab starts afresh at noon.

The browser keeps your last 12 results in Past days. A day that was saved before the lines could be cleared shows "–" under "Sent out with a pass" and "Hours in line".

## Limits

- A tap on a touch screen shows no chart figures.
- With site data blocked, a reload starts afresh at noon, with no notice.
- Each new stop puts off those with all-day passes again, so with frequent stops many come only at closing.
- A pass gets its party into the return line, where it can still wait an hour or more, and longer than walk-up guests do. That can come after a stop, or without one if the minimum is raised. Going from 8 to 14 at noon brings waits of up to 74 minutes.
- At a minimum of 14, about one train in five gives the walk-up line less than that.
- The forecast has been 26 minutes short. That was on Holiday crush at a minimum of 4, with a 200-minute stop from 13:30 that was cleared as it began.

## What's proved

`stet prove` shows that these hold for any day and any settings, in every call that returns. The files that have the claims are in site/src/rules/.

- **A party rides on one train.** A party is never in two places at once, so it never rides twice. Its train has a seat for every member. It leaves a line only by boarding, or with a pass in a clearing, and the day isn't over until the lines are empty. (day.stet, day/guarantees.stet, station.stet, train.stet)
- **No row is overfilled.** (train.stet)
- **The parties at the front of the walk-up and return lines always get the next train,** however large they are, unless a clearing sends them out first. (day/guarantees.stet, station.stet)
- **A slot that's missed through a breakdown stays valid all day.** If the ride is stopped for any minute of an unused pass's slot, the party keeps the pass until it joins the return line, which it does by closing. Any other pass is kept until it's used or its slot ends, and holds no seats after that. (day.stet, day/guarantees.stet, book.stet, pass.stet)
- **Nothing that the manager does costs anyone a pass, and only a clearing takes away a place in line.** Stopping, extending and restarting leave the passes and the lines as they are. Sending in a party adds only that party. (day.stet, day/yours.stet)
- **Nobody loses their ride to a clearing.** Each party either stays in line with its waiting time, or gets one pass for all its members, which it keeps until it joins the return line. Everyone in the return line gets an all-day pass. "Clear the lines" does nothing unless the ride is stopped and it's before 20:00. (day/stops.stet, day/guarantees.stet, clearing.stet)
- **A clearing never sends out a walk-up or single-rider party while another that has stood less time stays.** (day/stops.stet, clearing.stet)
- **A clearing shuts the walk-up and single-rider entrances for just the rest of its stop.** Nobody joins those lines meanwhile, and no wait is posted. (day.stet, day/guarantees.stet, day/posting.stet)
- **Putting off a return time leaves your party one pass for all its members, and changes nobody else's pass or place in line.** A press either moves the pass by just 30 minutes, or changes nothing. It never moves an all-day pass, or one that would then run past 20:00. (day/yours.stet, book.stet)
- **New slots come only from what's left** after the existing promises, the return line and the walk-up minimum. There must be room within the slot, between now and then, and over the rest of the day, counting no seats before a repair is due to end. That holds for the crowd, your own party, a clearing and a moved time, and none is given a slot while return times are paused. A clearing's all-day passes need no room, since they replace places in the return line. Your party gets the slot that it was offered. (day/guarantees.stet, day/stops.stet, day/yours.stet, promises.stet, capacity.stet)
- **The count of overbooked guests is above zero just when a coming slot has more promises than the minimum leaves it.** The exact number, and that the panel shows it, are only tested. (capacity.stet)
- **Trains are loaded by the chosen minimum and merge.** One leaves in each minute that the ride runs. Before the merge shares out any seats, the walk-up line has had its minimum, unless none of its first four parties fits. A party always fits if one row has room for all of it, or two rows together are empty. (day/minute.stet, station.stet, train.stet)
- **The sign is the chosen estimate plus the margin, rounded up,** while the entrance is open. That's what each walk-up guest is told. (day/posting.stet, day/minute.stet, sign.stet)

The proofs leave out three things:

- **The page.** They cover the simulated day under any settings, and not what the page draws.
- **Needless refusals.** They show that a slot is given or moved only if there's room. That it isn't refused without cause is only tested.
- **How long anyone waits.** They show that a party gets its place in line, and put no limit on its wait there.

## What's only tested

`stet test` checks these on chosen or drawn cases, and no proof covers them.

- The page gives the day the settings that are on the desk, and its controls, figures, tables and drawings follow the day.
- Every seat that can safely be promised is offered. A slow model checks this.
- Each merge shares out its seats as it should, a party of five or six fits rows that are partly taken, and each line keeps its order behind its front party.
- In a clearing, no more parties stay than have to, ties are settled as above, the rest get the kiosk's offers in turn, and those who stay keep their order. A slow model checks all of that. Other tests check the counts that the page gives beforehand, and the two totals.
- A return time is refused a move only for the five reasons above, which a slow model checks. The button moves only your own party, and the ticket says the right things, including the first time under "Moved from".
- A day comes to an end with every guest accounted for, and nobody gets in before their slot, or after it without a breakdown or a clearing. The test follows every party through whole days of random stops, clearings, settings, parties of your own and moved times.
- A chart's figures stay in view and are those of the day as it stands, by pointer and by keyboard.
- Each dialog opens at its top, in four sizes of window.
- A reload brings back the same day, paused, and days that earlier versions saved still open.
- The crowd, the last rider's wait and the forecast behave as described. Your own parties don't change who comes, or their habits.
- The two things to try come out as shown.

### How good the forecast is

The forecast is only an estimate. The tests play whole days with each crowd, minimum and merge, with no safety margin, the single-rider line open and the settings left alone. They hold it to these limits:

| The day | The most that anyone waits beyond the sign | How far the sign is above the wait, on average |
|-|-|-|
| No stop, and a minimum of 8 or more | 5 min, or 6 at a minimum of 14 | 0 to 6 min |
| No stop, and a lower minimum | 5 min | 0 to 10 min |
| A 50-minute stop at 12:00, 15:07 or 18:20, for those who join once it has begun | 7, 13 and 4 min | 0 to 11 min |
| The same stops, with the lines cleared as they begin | 12, 18 and 4 min | 0 to 9 min |
| Any stop at 19:00, 19:15, 19:30 or 19:45, likewise, tried with a minimum of 4, 8 or 14 | 5 min | From 2 min below to 6 min above, or 10 at a minimum of 4 |
| Return times paused, tried with Returns first and a minimum of 4 or 14 | 5 min, or 12 for the rush at opening, who all read one sign | 0 to 3 min |

These are the worst cases of just those days, and not bounds for others. One extra guest can move them by several minutes. On Holiday crush at a minimum of 4, a 50-minute stop at 13:00 or 15:40 reaches 21 minutes, and a longer one has reached the 26 that's under Limits.

On a day with no stop, up to 40% wait a little longer than they were told, which is at a minimum of 14. A low minimum with Returns first errs the other way, and on Holiday crush about half board more than ten minutes early. The forecast can't foresee a stop, a repair that runs over or a change of settings, so there's no limit for those who are already in line then.

## Finding your way in the code

The program is in site/src/, and a file's tests are beside it.

- **rules/** has the simulated day, and knows nothing of the page. Start at day.stet, whose parts are in day/, and at day/minute.stet, which plays one minute. capacity.stet works out what may be promised. whole_day.tests follows every party through whole days, against slow_models.tests.
- **console.stet** holds the day that's being played, and **logbook.stet** holds the past days. Saved text calls the minimum "share" and the safety margin "padding", and has to go on doing so.
- **views/** draws the page, and app.stet lays it out.

Claims, spec functions and slow models repeat some of the code's sums on purpose, so that one slip can't change both. Don't merge them with the code that they check. A change has to pass these:

    stet prove --thorough
    stet test --thorough --scripts

### Stet's parts

The page uses the look, icons, data_table, dialog, tabs, tooltips, floating, list_keys and shortcuts. It leaves out toasts, since all that it has to report is a state that should stay in view, such as a stop or a ticket. This kit has no part for charts, so those are SVG. Their figures are in a floating panel, since a tooltip reads its text only once and hides at any key, and a hover card can't go inside an SVG.
