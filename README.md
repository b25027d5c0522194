# Counters and the Queue

This page plans the day at a passport desk with five counters. Its supervisor draws when each counter
takes appointments, walk-ins or collections, and when it has a break. The page plays a day's visitors
through that plan, and redraws the queue as she drags. It then gives her a notice for the door, with
the appointment times and the **last admission**, which is the time to stop letting walk-ins in.

It's written in Stet, whose pages are experimental, and has only been tried in Chromium. There's no
server, so the plan is saved in the browser.

    stet run --watch    # serves the page at http://127.0.0.1:8080
    stet test           # checks the code and runs its tests
    stet prove          # proves the rules that are marked below
    stet release        # writes the site to site/dist

## Planning a day

1. Under **A typical day**, enter the arrivals for each hour and the service times. The page makes
   twenty **sample days** from them, which have your numbers and different luck, and shows the one
   that's picked. A real day can still be worse than any of them.
2. Pick Appointments, Walk-ins, Collections or Break, and drag along a counter. **Move** slides or
   resizes a block. Click a block to give it exact times, or a **second line** to help when nobody is
   waiting in its own. Press `?` for the keys.
3. Read the queue, and the longest wait in each hour. Press **Play** to watch the hall, or **Suggest**
   for a block that would help.
4. Under **To publish**, leave the last admission on Automatic, choose your own time, or turn on the
   **switch** that shuts the door in time for all twenty days. Then copy or print the notice.

### A worked example

1. Open the page for the first time, and it shows the example on sample day 3. The last admission is
   16:15 and the longest wait is 87 minutes. Of 209 visitors, 195 are served and 14 are turned away.
2. Press **Suggest**. It offers "Let counter 5 help walk-ins, 13:15–17:00", with "Turned away 14 → 3"
   and "Last admission 16:15 → 16:45".
3. Read that, and press **Draw it**. The longest wait falls to 81 minutes, and 206 are served.
4. Look under **Was that a lucky day?** It says "Shutting the door at 16:45 clears the line on 15 of 20
   sample days. 16:25 would on all of them."
5. Turn on **Shut the door in time for all 20 sample days**. The last admission becomes 16:25, so 198
   are served and 11 are turned away.
6. Press **Copy**, and you have this notice:

```
Passport desk
Open 09:00–17:00
Walk-ins are admitted until 16:25
Appointment times: 09:00 (2 places), 09:15 (2 places), 09:30 (2 places), 09:45 (2 places), 10:00 (2 places), 10:15 (2 places), 10:30 (2 places), 10:45 (2 places), 11:00, 11:15, 11:30, 11:45, 12:00, 12:15, 12:30, 12:45, 13:45, 14:00, 14:15, 14:30, 14:45, 15:00, 15:15, 15:30, 15:45, 16:00, 16:15, 16:30, 16:45
```

## The rules

A rule that ends in *(proved)* is proved of the calculations, for any plan and any numbers. The others
are only tested.

### What must always hold

- **A service is never cut off.** Whoever is called gets all the time that they need, even past the end
  of the block or closing time. No counter does two things at once. *(proved)*
- **A break starts late, and keeps its length,** even past closing time. Each is taken just once, never
  early, and late only while its counter is busy. Once it's due, that counter calls nobody until it's
  over. *(proved)*
- **Walk-ins are served in arrival order,** and so are the other two lines. *(proved)*
- **Everyone is counted,** as served or as turned away. They're turned away at the door, for want of a
  slot, or for still being in line at closing, and each is counted under the right reason. *(proved)*
- **Every walk-in who's let in is served** on the picked day. One who comes at the last admission or
  later is turned away at the door. *(proved)*
- **It's the same day's visitors, whatever is drawn.** Each comes once, with their own arrival and
  needs, and each hour has as many as were entered. The plan only decides the times of the bookings,
  and how many get one. *(proved)*

### Calling visitors

- A counter calls only from its own line or its second, as given by the block that it's in at that
  minute. So the block after a late break still ends on time. It's never idle while someone waits in
  either line, even if a booking is about to come. *(proved)*
- It helps its second line only when nobody is waiting in its own, and no counter that's given over to
  that second line is free. Help is a service like any other, so it can make a break late. *(proved)*
- The lowest-numbered free counter calls first, and likewise helps first.

### The last admission

- On Automatic, it's the latest time that serves every walk-in who's let in on the picked day, and any
  earlier time would do too. It's never after the last counter stops taking walk-ins, as its own line or
  its second. It's a promise to walk-ins alone, and never moves earlier for a booking or a collection.
  *(proved)*
- With the switch on, it's the latest such time for all twenty days, whichever is picked. *(proved)*
- Her own time counts when the switch is off and it's from opening to closing. If it's later than
  Automatic's, it's too late, and Automatic's is used. *(proved)*
- The choice starts on Automatic, and offers every five minutes from opening to closing. Choosing a time
  turns the switch off, and turning the switch on forgets her time.
- Her time outlasts any change to the plan, the numbers or the day, and is used whenever they allow it.
  The summary then says "Your own time". While it's too late, the summary and a line under the choice
  say so. While it's outside the hours, the choice shows Automatic.
- The whole page is played with the notice's time. The summary, the chart and the notice always give
  the same one, whether shown, printed or copied.
- **Was that a lucky day?** judges every day by the notice's time. A day counts as cleared exactly when
  every walk-in who'd be let in would be served, and shows its own last admission and longest wait.
  *(proved)*

### Appointments and the notice

- Each slot lies wholly in time that's given over to appointments. No two on a counter overlap, and
  there's no room for another. Neither the last admission nor a second line ever changes them. *(proved)*
- The notice lists every slot's time once, in order, with its number of places. No time is booked more
  often than that, and nobody goes without while a place is free. *(proved)*
- Slots run from the start of each stretch of appointments, and on across blocks that touch. Bookings are
  spread evenly over them, and everyone comes on time.
- A time isn't **kept** if whoever booked it waits more than 60 minutes or is never called. The first
  warning has exactly the times that aren't kept on a sample day. *(proved)*
- When there are slots to spare, a second warning has exactly the other times that aren't kept if every
  slot is booked, even past 500. Each warning has its times once, earliest first, with the right number
  of days. *(proved)*
- Both warnings play all twenty days with the notice's time, and either can appear alone. Each names five
  times and counts the rest. Someone who's called late still counts as served, and collections that are
  sent home bring no warning.
- The warnings and the choice of time are neither printed nor copied.

### Waits and the queue

- The longest wait is right for the day, and for each line and hour of arrival. The average is right to
  the nearest minute. Both count only those who are let in, and someone who's never called waits until
  closing. *(proved)*
- The queue at each minute is the number who have come in and not been called, on the chart and in the
  hall. Its peak is the first minute at which it's longest. Visitors count in their own line, whoever
  serves them. *(proved)*
- The badges and the dashed line compare with the day before the last change, if it had the same hours.
  That day is played with the time that its own notice would give.
- The board, a block's form, the hall and the list of visitors all show help. The hall says that a
  counter is helping just while it serves someone from its second line.
- Work after closing shows only in the list of visitors.

### Suggestions

- A suggestion only changes time when its counter is already working, and never a break or a closed
  counter. *(proved)*
- It does better on the picked day. Either it turns fewer away, even if waits grow or slots are lost. Or
  it turns as many away, and shortens the longest or the average wait without lengthening the other. A
  change in the last admission doesn't count. That's checked on each suggestion before it's offered, and
  if there's none, then no block that was tried does better. *(proved)*
- Its figures are the true ones before and after its block is drawn, with each plan played at the time
  that its own notice would give. *(proved)*
- **Suggest** tries other work with no second line, in blocks that start on a half hour and last 30, 60 or
  120 minutes. It also tries each working block, whole, with each other second line or none. With the
  switch on it plays twenty days for each, so it's much slower when few blocks help.
- A suggestion shows the waits, the number turned away, and each reason unless it's zero both before and
  after. It shows the slots and then the last admission if they change, and marks a later time as better
  and an earlier one as worse.
- It's withdrawn by any change to the plan, the numbers, the day, the switch or her time, even in another
  tab.
- It's drawn only by a press that began once it had been on show for half a second, whether by mouse,
  touch or key. A held key is one press. The time starts again when a suggestion comes back, as after
  Undo, or when a hidden tab is back in view.

### Editing the plan

- A block replaces whatever it lands on, even a break, and changes nothing else, even outside the opening
  hours. A lane lists just the plan's blocks. Two that touch, even breaks, are one exactly when their work
  and their second line are the same. *(proved)*
- A block that's slid keeps its length and stays within the hours, and resizing moves only one end. The
  plan changes only where it left or landed. It keeps its second line, as it does when it's split. *(proved)*
- Time that a block gives up never becomes a break. If there's work on the side that the block moved away
  from, that work takes the time, with its own second line. *(proved)*
- If there's a break on that side, the counter closes instead.
- Only a working block can have a second line, which is one of the other two. Changing its work to that
  line or to a break clears it, and a drawing tool makes a block with none. It's given to the block as
  shown, so any part outside the opening hours stays as it was.
- A block with a second line has a band of that line's color along its top. If there's only room for its
  times or its second line in words, it shows the second line.
- During a drag, the other nineteen days and the warnings wait for the drop. With the switch on, the door
  keeps its time until then, unless the picked day needs an earlier one. The arrow keys and Delete do
  nothing while a drag is changing the plan.
- Like a drag, a run of arrow keys puts back whatever the block has passed over. The run ends at any other
  key, a press on a lane, or another change to the plan.
- Escape cancels a drag if one is under way, and otherwise closes a pop-up.

### The numbers

- The office keeps whole hours between 06:00 and 21:00. Each line takes up to 200 arrivals an hour, up to
  500 appointments can be wanted, and a typical service takes 1 to 60 whole minutes.
- No service takes less than a minute, so a typical time of 1 averages up to 1.2 when visitors vary.
- A typed number counts, and is saved, at Enter or when the focus leaves its field.

### Saving and undo

- The plan, the numbers, the picked day, the switch and her own time are saved, and shared between tabs.
  Only changes to the plan and the numbers can be undone, and not after a reload.
- A hidden tab catches up when it's back in view. An edit to a block is dropped if another tab has changed
  the plan meanwhile.
- A tab that couldn't save says so, and keeps its own work in place of another tab's.
- If the saved day can't be read, the page says so and shows the example. One that was saved without
  second lines or her own time opens with none.

## Where the proofs stop

The proofs cover the calculations, and not the page around them. Tests check that the page gives each
calculation the right plan, numbers, day and last admission, and that it draws, prints and copies the
answers correctly. They also follow the worked example, and compare random mornings and slides with slow
models that are written separately.

Playing a day is proved never to run forever. That it never stops with an error is only tested, on random
setups and on the largest one. These are only tested too:

- The proofs take a few short definitions as given. Those say which line each kind of block serves, which
  second lines are allowed, where a break starts, and that "Turned away" is the sum of its three reasons.
- No proof says when in its hour a sample visitor comes, how long they need, or that sample days differ.
- No proof says in what order blocks are tried for a suggestion, or that the search gets through them all.
- No proof says which block a pointer takes hold of, or how far a drag moves it.

## The code

It's all in site/src, and the files that have no vars or views hold the rules. Start with rules.stet, which
states them, and office.stet, which keeps them. forecast.stet goes from a setup to a day, and luck.stet
tries it on all twenty. door.stet sets the last admission, and unkept.stet finds the times to warn of.
planner.stet has the state, and app.stet lays out the views.

Each file's tests are beside it, and helpers.tests and pages.tests have what they share. The longer proofs
are in site/src/proofs, and proofs/found has the searches that `stet prove` saved.

The page uses Stet's look, icons, data table, undo, dialogs, menus, toasts, tooltips and shortcuts. It
leaves three parts that might have fitted:

- extra/sortable puts rows in order, but blocks have times and lengths.
- widgets/range_slider holds one range, but a lane has many, which split and join.
- extra/data_table's grid is a list of rows, but the arrivals run across, under the board's hours.
