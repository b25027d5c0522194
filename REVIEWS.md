# Reviews

## 2027-01-09, at 2475e14

**No bug found.** Four things below are for the owner to decide.

### What was tried

All of it was on the built page, in Chromium.

- 486 random Clockwork days, with breaks, second lines and all three ways to set the door, against a
  model written for this review. The last admission, the longest and average wait, the numbers served
  and turned away, the slots and the warning's times all agreed.
- 777 random steps in two open tabs: drags, keys, the form, hours, numbers, undo, her time, the switch
  and Suggest. The tabs agreed, and reloads changed nothing. The summary, the chart and the notice gave
  one time, her choice moved no slot, and each suggestion that was drawn gave the figures it showed.
- Her time at opening, at closing and outside the hours. Odd numbers, and a number left half entered
  before a drag, Copy or Undo. Drags that leave the lane, touch, held keys, printing and a phone.
- Clearing the counters twice and getting the plan back, a save that's cut short, and full storage.
- The largest day loads in about a second. The slowest Suggest took 39 s, with the switch on, 200
  walk-ins an hour for 15 hours and no block that helps. The page kept answering meanwhile.

### For the owner to decide

Each follows from a rule in README.md, but could hurt. "A morning" is open 09:00–12:00 with Clockwork
visitors, a slot every 15 minutes, and only the blocks and visitors that are named.

1. **The notice may not give the time that she chose,** though the ticket says that it does. This is
   README.md's open question. On the example, choose 16:30. The notice says 16:15 and the page says
   why, but picking day 1 makes it 16:30. "Was that a lucky day?" judges 16:15 while day 3 is picked
   ("10 of 20"), so she isn't told that her 16:30 clears the line on only 1 of 20.
2. **A suggestion can cost her the time that she chose, and doesn't say so beforehand.** A morning has
   counter 1 on walk-ins throughout. Each hour brings six walk-ins at 10 minutes and six collections at
   4. Choose 11:30, and Suggest offers counter 1 to collections 10:30–11:30. Its only hint is "At the
   door 3 → 6". Once it's drawn, the notice says 11:00 and the card says "Your 11:30 is too late".
   Should a suggestion show a change in the last admission, or never move hers?
3. **Spare slots are published, but never tried.** A morning has counter 1 on appointments 09:00–10:00,
   and two are wanted, at 30 minutes each. The notice gives four times, "with 2 to spare" and no
   warning, since every sample day books 09:00 and 09:30. But if the two book 09:30 and 09:45, the
   second would never be called. Should the warning cover times that the sample days leave empty?
4. **A booking that's called hours late brings no warning.** Open 09:00–17:00 with Clockwork visitors.
   Counter 1 has appointments 09:00–10:00, helping walk-ins, and again 14:00–17:00. Sixteen are wanted,
   at 10 minutes each in 15-minute slots, and one walk-in comes at 09:00 and needs 30. Whoever booked
   09:45 waits 255 minutes. That shows as the longest wait, but To publish says nothing, and the summary
   says "Everyone is served". Should a time count as kept when it's that late?
