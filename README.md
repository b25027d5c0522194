# Counters and the Queue

A day planner for a passport desk with five counters. Draw who does what, and the page plays the
same day's visitors through the plan and redraws the queue as you drag.

It's written in Stet, whose pages are experimental, and has only been tried in Chromium. There's no
server: the plan is saved in the browser.

    stet run --watch    # serves it at http://127.0.0.1:8080
    stet test           # checks the code and runs its tests
    stet prove          # proves the rules below
    stet release        # writes the site to site/dist

## Using it

1. Under **A typical day**, enter the arrivals for each hour and the service times.
2. Pick Appointments, Walk-ins, Collections or Break, and drag along a counter. **Move** slides or
   resizes a block, and a click opens it for exact times. Press `?` for the keys.
3. Read **the queue** and **the longest wait** by hour. A dashed line shows the queue before your last
   change. Press **Play** to watch the hall, or **Suggest** for a block that would help.
4. Copy or print the notice under **To publish**, with the appointment times and the last admission.

The figures are for one of twenty sample days, which have your numbers and different luck. **Was that
a lucky day?** shows all twenty, and the notice can use a last admission that suits them all. A real
day can still be worse than any of them.

## The rules, and what's proved

These are proved of every forecast that the page makes, for any plan and any numbers:

- **A service is never cut off.** Whoever is called gets all the time that they need, at a counter
  that's given over to their line when it calls them. No counter does two things at once.
- **A break starts late, and keeps its length.** Every break that's drawn is taken at its full length,
  never early, and late only for as long as its counter is busy.
- **Walk-ins are served in arrival order,** and so are the other two lines. No counter is idle while
  someone waits in its line.
- **Everyone is counted.** Those served and those turned away add up to the numbers that were entered.
- **Every walk-in who comes before the last admission is served,** on that sample day.

It's also proved that:

- The search for the last admission ends on a time where five minutes later would leave a walk-in
  waiting, or else at the time when the last counter stops taking walk-ins.
- Each appointment slot lies wholly inside an appointments block.
- Drawing a block changes nothing else within the opening hours.
- A suggestion only covers time when its counter is already serving. That, and that it turns no more
  people away, are checked on each suggestion before it's offered.

The proofs are about calls that return, and take the plan's own reading of a counter's duty at each
minute as given. These are only tested:

- That no break is taken twice, and which free counter calls first. Whole days are compared with a
  slow model that's written separately.
- That no later last admission works either, which is compared with trying every time.
- That every slot which fits is offered, and that none is booked twice.
- How sample visitors are made up, and that they're the same under any plan.
- The waits, the lengths of the lines, the reasons for being turned away, and the figures across the
  twenty days.
- Sliding and resizing blocks, undo, saving, and all that the page draws.

## Where the brief is silent

- **"So everyone is served"** is taken to mean every walk-in who's let in. Shutting the door can't
  rescue a line that has too few counters, so others may still be turned away, and the page says why.
- Someone is turned away at the door, for want of an appointment slot, or because they're still in
  line at closing time. In that last case their wait until closing counts.
- A counter calls only from its own line, even if it's idle. A service or a break that has begun may
  run past closing time. The block after a late break still ends on time.
- A wait belongs to the hour in which the visitor arrived.
- Slots run from the start of each appointments block, and all are published. Bookings are spread
  evenly over them, and everyone comes on time.
- Time that a block gives up goes to the work next to it. Next to a break, the counter closes instead.
- The office keeps whole hours between 06:00 and 21:00. Each line takes up to 200 arrivals an hour, up
  to 500 appointments can be wanted, and a typical service takes 1 to 60 whole minutes.

## The code

It's all in site/src. The files that have no vars or views hold the rules: start with rules.stet,
which states them, and office.stet, which keeps them. forecast.stet goes from a setup to a day.
planner.stet has the state, and app.stet lays out the views.

The page uses Stet's look, icons, data table, undo, dialogs, menus, toasts, tooltips and shortcuts. It
leaves three parts that might have fitted:

- extra/sortable puts rows in order, but blocks have times and lengths.
- widgets/range_slider holds one range, but a lane has many, which split and join.
- extra/data_table's grid is a list of rows, but the arrivals run across, under the board's hours.
