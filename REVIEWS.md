# Reviews

## 2027-01-09, a second look, at 9d3ec33

**Two small bugs, both in the controls.** No wrong figure was found. Two more things are for the owner
to decide. "A morning" is as in the first review, below.

### Bugs

1. **A double-click on Suggest or Draw it draws a suggestion that she hasn't seen, and can take
   published times away.**
   - Input: a morning has counter 1 on appointments 09:00–12:00, helping walk-ins. Four appointments are
     wanted and six walk-ins come each hour, all at 10 minutes each. Double-click **Suggest**, with
     0.15 s between the clicks.
   - Right: the plan and its 12 slots stay, and the suggestion is shown. README.md says that a
     suggestion "shows what it takes", which it can't if it's drawn before it can be read.
   - Seen, 10 times out of 10: counter 1 is given to walk-ins 09:00–11:00, and the notice loses eight of
     its 12 times. That's saved. The panel then shows the next suggestion as if it were the first. Undo
     brings the times back, if she notices before a reload.
   - On the example it depends on the machine, and here mostly happened with 0.25 to 0.4 s between the
     clicks. Press Suggest, and double-click **Draw it** on "Let counter 5 help walk-ins". Counter 1 is
     also given to walk-ins 12:30–13:00, so 37 slots become 35 and one person gets none.
2. **Escape doesn't close the pop-ups in the list of visitors.**
   - Input: on the example, press Show the list, then **Line**, **Outcome** or **Columns**, then Escape.
   - Right: it closes, as the More menu and a block's form do, and as a plain pop-up does in the same
     browser. No drag is under way for Escape to cancel.
   - Seen: it stays open. Pressing its button again, or clicking elsewhere, closes it.

### For the owner to decide

1. **Work after closing time is hidden.** A morning has counter 1 on walk-ins throughout, and two come
   in the hour from 11:00, at 55 minutes each. The notice admits walk-ins until 12:00, and the summary
   says "Everyone is served". The second is served 11:55–12:50, but the counter's strip stops at 12:00,
   and only the list of visitors has 12:50. Should the page say when the last counter really finishes?
2. **Collections that are sent home on other days bring no warning,** though bookings do. On the example,
   erase counter 5 from 16:45, turn the switch on and pick day 8. The only people turned away are "18 at
   the door". Yet on 18 of the 20 days, one to five people are turned away at closing, and she only
   learns that by picking one of those days. Should a warning name them?

### What was tried

All of it was on the built page, in Chromium.

- 478 random Ordinary and Erratic days, against a new model that was given the same sample visitors.
  The summary, the warning, all 20 tiles, the queue at each minute, each hour's bars, the late breaks,
  the hall at six or more minutes and every row of the list agreed.
- 190 random edits by Move, the arrow keys and the form, against README.md's rules for the time that a
  block gives up. Each run was then undone and redone to its ends.
- The sample visitors' mean service times and spread over the hour, and that no two hours repeat.
- Sorting, searching and filtering the list, also while the numbers change. Changing the hours during Play.
- Days saved by three earlier builds, an old build left open in another tab, going Back after another
  tab's edit, and storage that's blocked.
- Printing 720 slots, and printing with a menu, a tooltip, a toast or a dialog open.
- Double-clicks on blocks at six window sizes, and following Suggest on the example until it ran out.
- An arrow key takes under half a second on a 15-hour day with 6,500 visitors, the switch on and the
  list open.

## 2027-01-09, at 2475e14

**No bug found.** Four things below are for the owner to decide.

### What was tried

All of it was on the built page, in Chromium.

- 486 random Clockwork days, with breaks, second lines and all three ways to set the door, against a
  model written for this review. The last admission, the longest and average wait, the numbers served
  and turned away, the slots and the warning's times all agreed.
- 777 random steps in two open tabs: drags, keys, the form, hours, numbers, undo, her time, the switch
  and Suggest. The tabs agreed, and reloads changed nothing. The summary, the chart and the notice gave
  one time, her choice moved no slot, and each suggestion that was drawn gave the figures it showed.
- Her time at opening, at closing and outside the hours. Odd numbers, and a number left half entered
  before a drag, Copy or Undo. Drags that leave the lane, touch, held keys, printing and a phone.
- Clearing the counters twice and getting the plan back, a save that's cut short, and full storage.
- The largest day loads in about a second. The slowest Suggest took 39 s, with the switch on, 200
  walk-ins an hour for 15 hours and no block that helps. The page kept answering meanwhile.

### For the owner to decide

Each follows from a rule in README.md, but could hurt. "A morning" is open 09:00–12:00 with Clockwork
visitors, a slot every 15 minutes, and only the blocks and visitors that are named.

1. **The notice may not give the time that she chose,** though the ticket says that it does. This is
   README.md's open question. On the example, choose 16:30. The notice says 16:15 and the page says
   why, but picking day 1 makes it 16:30. "Was that a lucky day?" judges 16:15 while day 3 is picked
   ("10 of 20"), so she isn't told that her 16:30 clears the line on only 1 of 20.
2. **A suggestion can cost her the time that she chose, and doesn't say so beforehand.** A morning has
   counter 1 on walk-ins throughout. Each hour brings six walk-ins at 10 minutes and six collections at
   4. Choose 11:30, and Suggest offers counter 1 to collections 10:30–11:30. Its only hint is "At the
   door 3 → 6". Once it's drawn, the notice says 11:00 and the card says "Your 11:30 is too late".
   Should a suggestion show a change in the last admission, or never move hers?
3. **Spare slots are published, but never tried.** A morning has counter 1 on appointments 09:00–10:00,
   and two are wanted, at 30 minutes each. The notice gives four times, "with 2 to spare" and no
   warning, since every sample day books 09:00 and 09:30. But if the two book 09:30 and 09:45, the
   second would never be called. Should the warning cover times that the sample days leave empty?
4. **A booking that's called hours late brings no warning.** Open 09:00–17:00 with Clockwork visitors.
   Counter 1 has appointments 09:00–10:00, helping walk-ins, and again 14:00–17:00. Sixteen are wanted,
   at 10 minutes each in 15-minute slots, and one walk-in comes at 09:00 and needs 30. Whoever booked
   09:45 waits 255 minutes. That shows as the longest wait, but To publish says nothing, and the summary
   says "Everyone is served". Should a time count as kept when it's that late?
