# Reviews

## 2027-01-08, at 0fec0f5

One small bug, and none in the rules for trains, passes or slots.

### What was tried

- 150 whole days of 120 random stops, clearings, settings, parties and presses each, checked by the project's slow models. Nobody lost a ride or rode twice.
- 2,916 days with a stop of 50, 110 or 200 minutes, cleared or not, to compare the sign with the waits.
- In Chromium: the ticket's tests, and a random day with each crowd, which had 40 moved times and 42 reloads in all. Every reload showed the same page.
- Also in Chromium: putting a time off 18 times to 19:45–20:00, a stop from noon to 02:35 with 9,000 in line, the keys after buttons, switches and dialogs, sorting Past days, and the totals at 12 widths from 390 to 1,920.

### Bugs

1. **A day that's paused at 12:00 starts playing after a reload.** This is minor, and no data is lost.
   - Input: open a new tab, press Pause while the clock still says 12:00, and reload without doing anything else.
   - Right answer: it stays paused at 12:00, since README.md says "A reload brings back the tab's day and settings, paused."
   - What it did: it played on, and said 12:03 three seconds later. Once a minute has passed, a reload does come back paused.

### For the owner to decide

README.md allows all of these, but a user could mind them.

1. **On a busy day, "Half an hour later" stops working well before the return time.** From a new tab, take 13:00–13:15 for a party of 4. From 12:28 until the party comes back, the button is disabled for lack of room, though at 12:30 the kiosk is offering 13:45–14:00. So it's no help when lunch runs long. Should a press go on to the next free slot? That's README.md's second open question.
2. **The forecast can be 26 minutes short, even for a stop that it knows of.** On Holiday crush with a minimum of 4, press Lift motor at 13:30, add 15 minutes ten times, and clear the lines. A party that joins at 17:29 is told 55 minutes and waits 81. The worst case that README.md names is 21. At the usual minimum of 8, the worst that I saw was 12.
3. **A return time doesn't limit the wait in the return line.** On Holiday crush with the usual settings, press Lift motor at 18:45. A party that comes in its own slot, after the repair, waits up to 57 minutes. With a minimum of 4 and Longest wait, it's 81.
4. **A single train can fall well short of the walk-up minimum.** At a minimum of 14 with no stop, 14% to 29% of trains did while walk-up guests were waiting, depending on the crowd, and one took only 8. Over the day, the line still averaged more than 14 a train while it had guests waiting.
