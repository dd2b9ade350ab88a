# Reviews

## 2027-01-08, at 0fec0f5

One small bug, since fixed, and none in the rules for trains, passes or slots.

### What was tried

- 150 whole days of 120 random stops, clearings, settings, parties and presses each, checked by the project's slow models. Nobody lost a ride or rode twice.
- 2,916 days with a stop of 50, 110 or 200 minutes, cleared or not, to compare the sign with the waits.
- In Chromium: the ticket's tests, and a random day with each crowd, which had 40 moved times and 42 reloads in all. Every reload showed the same page.
- Also in Chromium: putting a time off 18 times to 19:45–20:00, a stop from noon to 02:35 with 9,000 in line, the keys after buttons, switches and dialogs, sorting Past days, and the totals at 12 widths from 390 to 1,920.

### For the owner to decide

README.md allows all of these, but a user could mind them.

1. **On a busy day, "Half an hour later" stops working well before the return time.** From a new tab, take 13:00–13:15 for a party of 4. From 12:28 until the party comes back, the button is disabled for lack of room, though at 12:30 the kiosk is offering 13:45–14:00. So it's no help when lunch runs long. The owner has since settled this as built: a press never skips a full slot.
2. **The forecast can be 26 minutes short, even for a stop that it knows of.** On Holiday crush with a minimum of 4, press Lift motor at 13:30, add 15 minutes ten times, and clear the lines. A party that joins at 17:29 is told 55 minutes and waits 81. The worst case that README.md names is 21. At the usual minimum of 8, the worst that I saw was 12.
3. **A return time doesn't limit the wait in the return line.** On Holiday crush with the usual settings, press Lift motor at 18:45. A party that comes in its own slot, after the repair, waits up to 57 minutes. With a minimum of 4 and Longest wait, it's 81.
4. **A single train can fall well short of the walk-up minimum.** At a minimum of 14 with no stop, 14% to 29% of trains did while walk-up guests were waiting, depending on the crowd, and one took only 8. Over the day, the line still averaged more than 14 a train while it had guests waiting.

## 2027-01-08, second review, at 04e6cfe

Two small bugs in what the page shows, both since fixed, and none in the rules. No code had changed since the first review.

### What was tried

- 360 days on the rules alone: the single-rider line closed, the minimum changed partway, a stop every 15 to 120 minutes, a cleared stop that ends early, and who gains or loses by a clearing. With the single-rider line closed and no stop, nobody waited longer beyond the sign than README.md's table allows.
- The built page in Chromium: the charts by pointer, keys and touch, the keys on a slider and in dialogs, double clicks at eight window sizes, a sorted table as the day moves on, leaving and coming Back, storage that's blocked or full and then freed, and Holiday crush played through at 12×, which kept pace.

### For the owner to decide

Nothing in README.md rules these out. Each starts from a new tab, unless it names a crowd.

1. **With a stop every hour, part of the backlog stays away until closing.** Press Sensor trip on each hour from 12:00 to 19:00. At 19:45 the return line is empty, yet only 636 of the backlog's 1,028 have ridden. Then 374 join it at 19:59.
2. **A touch screen can't get a chart's figures.** With Chromium's touch emulation, neither a tap nor a long press on a bar showed them.
3. **With site data blocked, a reload loses the day without warning.** Take a return time, skip to 12:30 and reload. It's 12:00 again, with no ticket. README.md names only storage that's full.
