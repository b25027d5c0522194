# Counters and the Queue

A day planner for a passport desk with five counters. Draw who does what, and the page plays the
same day's visitors through the plan and redraws the queue as you drag.

It's written in Stet, whose pages are experimental, and has only been tried in Chromium. There's no
server: the plan is saved in the browser.

    stet run --watch    # serves it at http://127.0.0.1:8080
    stet test           # checks the code and runs its tests
    stet prove          # proves the rules below
    stet release        # writes the site to site/dist

## Using it

1. Under **A typical day**, enter the arrivals for each hour and the service times.
2. Pick Appointments, Walk-ins, Collections or Break, and drag along a counter. **Move** slides or
   resizes a block, and a click opens it for exact times and a **second line** to help when it's idle.
   Press `?` for the keys.
3. Read **the queue** and **the longest wait** by hour. A dashed line shows the queue before your last
   change. Press **Play** to watch the hall, or **Suggest** for a block that would help.
4. Copy or print the notice under **To publish**, with the appointment times and the last admission.
   Leave **Last admission** on Automatic, or choose your own time and plan the counters around it.

The figures are for one of twenty sample days, which have your numbers and different luck. **Was that
a lucky day?** shows all twenty, and the notice can use a last admission that suits them all. A real
day can still be worse than any of them. With that switch on, **Suggest** plays twenty days for each
block, so it's much slower when few blocks help.

## The owner's rules

- **The page plays the day that's published.** On Automatic, the notice's last admission is the picked
  day's own, or with the switch on, the latest that suits all 20 sample days. Once an edit is made, the
  whole page is played with the notice's time, and every walk-in who's let in is served.
- With the switch on, the badges and the dashed line compare with the earlier plan, played with its
  own twenty-day time. **Was that a lucky day?** judges each day by the notice's time, and shows the
  day's own last admission and longest wait.
- **The last admission is a promise to walk-ins.** It never moves earlier for a booking or a collection.
- **A chosen time that's too late gives way,** and the twenty days are judged by the notice's time. See
  [Her own time](#her-own-time).
- **Work after closing shows only in the list of visitors.**
- **Collections that are sent home on other sample days bring no warning.**
- **Every slot is published, and a warning names those that can't be kept.** A time isn't kept if
  whoever booked it is never called, or waits more than 60 minutes. Someone who's called late still
  counts as served. All 20 days are played with the notice's last admission. The warning gives each
  such time, earliest first, and on how many days. After five times it says how many more there are.
  It's neither printed nor copied.
- **A second warning names the times that are at risk if every slot is booked.** When there are slots
  to spare, the 20 days are also played as if exactly as many were wanted as there are slots, even past
  500, with the same last admission. It gives the times that this finds and that the first warning
  neither names nor counts, in the same form. It can appear alone, and is neither printed nor copied.
- **A suggestion may take slots away, and shows what it takes.** It gives the number of slots if that
  changes, and each reason for being turned away unless it's zero both before and after. It's judged
  by the summary's figures, so flipping the switch withdraws it.
- **A suggestion shows any change to the notice's last admission,** in a last row such as "Last admission
  11:30 → 11:00". That goes for Automatic, the switch and her own time. Later is marked as better and
  earlier as worse, but the time has no part in which block is suggested.
- **A suggestion is drawn only once it has been on show for half a second.** An earlier press does
  nothing, whether by mouse, touch or key, and a held key counts as one press.
- **Escape closes a pop-up in the list of visitors,** or cancels a drag if one is under way.
- **A block may replace a break, and breaks may join,** since that's the supervisor's own edit and
  she can undo it. Undo doesn't outlast a reload.

### Her own time

- **Last admission** offers Automatic, and every five minutes from opening to closing. It starts on
  Automatic, also for anything that was saved before. The choice itself is neither printed nor copied.
- **The notice gives her time, and the day is played with it.** A walk-in who comes at that minute or
  later is turned away at the door, and the summary says "Your own time". The charts, the hall, the
  list, the warnings, **Suggest** and the earlier plan all follow it.
- **A time that's too late gives way to the picked day's own.** It's too late if it would let in a
  walk-in who's never served, or is after the last counter stops taking them. The summary and a line
  under the choice say so. It stays chosen, and is used once the plan, the numbers or the day allow it.
  The earlier plan and a suggested one are each played with the time that their own notice would give.
- **Was that a lucky day?** judges each day by the notice's time, which is hers unless it's too late,
  and still shows each day's own last admission and longest wait.
- **The summary, the chart and the notice always give the same last admission,** whether shown, printed
  or copied. Her choice never changes the appointment times or their places.
- It stays when she edits the plan or the numbers, or picks another day. It's saved and shared between
  tabs, isn't a step to undo, and changing it withdraws a suggestion.
- Choosing a time turns the twenty-day switch off, and turning the switch on goes back to Automatic.
- While her time is before opening or after closing, it's ignored and the choice shows Automatic. It
  comes back if the hours include it again, unless she has turned the switch on meanwhile.

### Second lines

- **A working block may name one of the other two lines as its second.** Changing its work to that
  line, or to a break, clears it. The example and older saved plans have none.
- **Own lines come first.** Each minute, a break that's due comes first. Then the free counters call
  from their own lines, lowest number first, and only then do those still free call from their second
  lines, in the same order. The block that a counter is in at that minute decides.
- A counter doesn't hold back for someone who's yet to come, even with a booking. Help is a service
  like any other: it's never cut off, and can make a break late.
- **A counter that helps walk-ins counts as taking them,** so the last admission may be as late as the
  end of its block. The twenty days, the switch and the warnings all play the second lines.
- **Second lines never change the appointment times or their places.** Helping appointments adds no
  slots, and slots run on across touching appointments blocks as though they were one.
- **Touching blocks join only if their work and their second line are the same.** A block keeps its
  second line when it's slid, resized or split. Time that it gives up goes to the work beside it, with
  that work's second line. A drag with a drawing tool makes a block with none.
- The board, a block's form, the hall and the list of visitors all show the help. Visitors still count
  in their own line in the queue and the waits.
- **Suggest** also tries each working block, whole, with each other choice of second line, or none.
  The other blocks that it tries have no second line.

## The rules, and what's proved

A forecast is one sample day played through the plan. These are proved of every forecast, for any plan
and any numbers:

- **It's the same day's visitors.** They're the sample day's own walk-ins and collections, each just
  once and with their own arrival and needs, whatever is drawn. Each hour has as many as were entered.
  Those who book keep their needs too, and the plan only decides their times and how many get one.
- **A service is never cut off.** Whoever is called gets all the time that they need, at a counter
  that's given over to their line, or helps it, when it calls them. No counter does two things at once.
- **A break starts late, and keeps its length.** Every break that's drawn is taken just once, at its
  full length, never early, and late only for as long as its counter is busy. Once it's due, that
  counter calls nobody until it's over.
- **Walk-ins are served in arrival order,** and so are the other two lines. No counter is idle while
  someone waits in its own line or its second.
- **Help comes second.** A counter calls from its second line only when nobody is waiting in its own,
  and no counter that's given over to that second line is free.
- **Everyone is counted.** Those served and those turned away add up to the numbers that were entered,
  and each person who's turned away is counted under the right reason.
- **Every walk-in who comes before the last admission is served,** on the picked sample day. Any earlier
  time would do too. On Automatic with the switch off, any later time would leave a walk-in unserved,
  or be after the last counter stops taking them, as its own line or its second.
- **The appointment times fit the plan.** Each slot lies wholly in time that's given over to
  appointments, no two on a counter overlap, and there's no room for another. No time is booked more
  often than it has places, and nobody goes without while one is free. Someone who books may still be
  called late, or never.

These are proved too.

**The last admission**

- On Automatic with the switch on, it's the latest time that clears the line on all 20 sample days,
  whichever day is picked.
- Her own time counts exactly when the switch is off and it's from opening to closing. The door then
  shuts at her time, or at the time that Automatic would give if that's earlier.
- It's never after the last counter stops taking walk-ins.
- Under **Was that a lucky day?**, a day counts as cleared exactly when every walk-in who'd be let in
  would be served.

**The notice**

- It lists each slot's time once, in order, with the right number of places.
- Neither the last admission nor a second line ever changes the slots.
- The first warning's list has exactly the times at which someone who booked waits over an hour, or is
  never called, on a sample day. When there are slots to spare, the second's has exactly the other times
  at which that happens with as many wanted as there are slots. Otherwise it's empty. No time is in
  both, and each list has its times once, earliest first, with the right number of days.

**The waits and the queue**

- The longest wait is right, for the whole day and for each line and hour. The average is right to the
  nearest minute. Both count only those who are let in.
- The queue at each minute is the number who have come in and not been called, on the chart and in the
  hall. Its peak is the first minute at which it's longest.

**A suggestion**

- Its waits, slots, reasons and last admission are the true ones before and after its block is drawn.
  Each plan is played with the time that its own notice would give, which may be earlier than hers.
- It only changes time when its counter is already working, and never a break or a closed counter.
- It does better on the picked day. Either it turns fewer away, even if waits grow. Or it turns as many
  away, and shortens the longest or the average wait without lengthening the other. That's checked on
  each suggestion before it's offered. If there's none, then no block that was tried does better.

**Editing the plan**

- Drawing a block changes nothing else, even outside the opening hours. The blocks that are listed
  for a lane are the plan's.
- A block that's slid keeps its length, and stays within the hours. Resizing moves only one end. Either
  way it keeps its second line, and the plan changes only where the block left or landed.
- Time that a block gives up never becomes a break. If there's work on the side that the block moved
  away from, that work takes the time, with its own second line.

### Where the proofs stop

A forecast is proved never to run forever. That it never stops with an error is only tested, on random
setups and on the largest one.

The proofs take a few short definitions as given, so those are only tested:

- Which line each kind of block serves, and that a break starts where a counter turns to one.
- Which second lines are allowed: only on work, and never the work's own line. It's proved that every
  plan keeps to that definition.
- That a suggestion's "Turned away" is the sum of its three reasons.

The proofs cover the calculations, and not the page around them. Tests check that the page gives each
calculation the right plan, numbers, day and last admission, and that it draws, prints and copies the
answers correctly. These are only tested too:

- Which free counter calls first, or helps first. Whole mornings are compared with a slow model that's
  written separately.
- That with no second lines, every figure is what it was before there were any, and on Automatic, what
  it was before she could choose a time.
- That her time and the switch turn each other off, and that the summary, the chart and the notice agree.
- When in its hour a sample visitor comes, how long they need, and that sample days differ.
- That bookings are spread evenly over spare slots.
- Which blocks are tried for a suggestion, in what order, and that the page's search gets through them
  all. Those with other work start on a half hour, and last 30, 60 or 120 minutes.
- That a suggestion isn't drawn before it has been on show for half a second, on random runs of presses.
- What a slid block leaves behind when there's no work beside it, which is compared with a model.
- Which block a pointer takes hold of, how far a drag moves it, and that a run of arrow keys counts
  as one slide.
- Erasing, undo, Escape, saving, opening an older plan, and what happens when two tabs are open.

## Where the brief is silent

- **"So everyone is served"** is taken to mean every walk-in who's let in. People in the other two
  lines may still be turned away, and the page says why.
- Someone is turned away at the door, for want of an appointment slot, or because they're still in
  line at closing time. In that last case their wait until closing counts.
- With no second line, a counter calls only from its own, even if it's idle. A service or a break that
  has begun may run past closing time. The block after a late break still ends on time.
- A wait belongs to the hour in which the visitor arrived.
- Slots run from the start of each stretch of appointments, and all are published. Bookings are spread
  evenly over them, and everyone comes on time.
- A block with a second line has a band of that line's color along its top. Where there's only room for
  its times or its second line in words, it shows the second line.
- The hall says that a counter is helping just while it serves someone from its second line.
- A second line is given to the block as it's shown. Any of it that's outside the opening hours stays
  as it was.
- Time that a block gives up goes to the work next to it. Next to a break, the counter closes instead.
- A block replaces whatever it lands on, even a break.
- During a drag, the other nineteen days wait for the drop, and so do the warnings. With the switch
  on, the door keeps its time until then, unless the picked day needs an earlier one.
- Like a drag, a run of arrow keys puts back whatever the block has passed over. The run ends at any
  other key, a press on a lane, or another change to the plan.
- A press of **Draw it** counts from when it began, and not from when it's let go. The half second starts
  again when a suggestion comes back, as after Undo, or when a hidden tab is back in view.
- The arrow keys and Delete do nothing to a block while a drag is changing the plan.
- A typed number counts, and is saved, at Enter or when the focus leaves its field.
- The sample day that's picked and the switch for all twenty are saved, but aren't steps to undo.
- Tabs share what's saved, with the picked day, the switch and her own time, and one that was hidden
  catches up when it's back in view. An edit to a block is dropped if another tab has changed the plan
  meanwhile, and a suggestion isn't drawn if it has changed the numbers, the day or the door either.
- A tab that couldn't save says so, and keeps its own work in place of another tab's.
- If the saved day can't be read, the page says so and shows the example.
- No service takes less than a minute, so a typical time of 1 averages up to 1.2 when visitors vary.
- The office keeps whole hours between 06:00 and 21:00. Each line takes up to 200 arrivals an hour, up
  to 500 appointments can be wanted, and a typical service takes 1 to 60 whole minutes.

## The code

It's all in site/src. The files that have no vars or views hold the rules: start with rules.stet, which
states them, and office.stet, which keeps them. forecast.stet goes from a setup to a day, luck.stet
tries it on all twenty and says how the door is set, and unkept.stet finds the bookings that can't be
kept. planner.stet has the state, and app.stet lays out the views. site/src/proofs has the arguments
that an earlier door always works and that second lines change no slots, and the proofs/found at the
top has the searches that `stet prove` saved.

The page uses Stet's look, icons, data table, undo, dialogs, menus, toasts, tooltips and shortcuts. It
leaves three parts that might have fitted:

- extra/sortable puts rows in order, but blocks have times and lengths.
- widgets/range_slider holds one range, but a lane has many, which split and join.
- extra/data_table's grid is a list of rows, but the arrivals run across, under the board's hours.
