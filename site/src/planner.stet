// The setup that's being worked on, which is saved in the browser, and the forecast that follows
// from it. Every change to it goes through `change`, so that it can be undone.
import json { Json }
import storage
import extra/undo
import ./clock { Mark }
import ./demand { SampleDay }
import ./door { door_for, door_limit }
import ./edits { Edit }
import ./example
import ./forecast { Setup, forecast }
import ./plan { Plan }

live store = storage.slot("setup", example.setup(), on.outside_change: forget_history())

var history = undo.History<Setup>.new(max_steps: 200)

// Which sample day is played through the plan, starting with one that's middling, whether the
// notice has to suit them all, and any last admission that she has chosen. These decide what's
// published, so they're saved too.
data Choices { sample: SampleDay = 3, is_cautious: Bool = false, own_time: Mark? = none }
Choices is Json

live choices = storage.slot("choices", Choices {})

pub live sample = @choices.value.sample

// How she has set the door. The time that it shuts is `today.last_admission`.
pub live door = door_for(@saved.plan.hours, @choices.value.is_cautious, @choices.value.own_time)

// A hidden tab may be asleep, and not hear what another one saves.
task catch_up {
  loop {
    await Window.wait_for(["visibilitychange", "pageshow"])
    read_again()
  }
}

pub fn read_again() {
  @store.read_again()
  @choices.read_again()
}

// An edit that's shown but not yet made, as in the middle of a drag.
var trial: Edit? = none

// The setup as it was before the latest change, undo or redo.
var previous: Setup? = none

pub live saved = @store.value
pub live is_unreadable = @store.is_unreadable
pub live setup = with_edit(@saved, @trial)
pub live plan = @setup.plan
pub live hours = @plan.hours

// With the switch on, a limit takes twenty days to find. So these are kept while she drags a block,
// or picks another day.
live saved_limit = door_limit(@saved, @door)
live previous_limit = @previous.map(it => door_limit(it, @door))

// The picked day without the drag that's under way, for whatever waits for the drop.
pub live saved_day = forecast(@saved, @sample, door_limit: @saved_limit)

// The whole page shows this one day, and the notice gives its last admission.
pub live today = if @setup == @saved {
  @saved_day
} else {
  forecast(@setup, @sample, door_limit: @saved_limit)
}

// What to compare today with. Another day's hours wouldn't fit the same axis.
pub live before = if @setup != @saved {
  some(@saved_day)
} else if @previous is some(it) and it.plan.hours == @hours and @previous_limit is some(limit) {
  forecast(it, @sample, door_limit: limit)
} else {
  none
}

pub live can_undo = @history.can_undo()
pub live can_redo = @history.can_redo()

fn with_edit(take changed: Setup, pending: Edit?) -> Setup {
  if pending is some(it) { it.apply(edit changed.plan) }
  changed
}

pub fn choose_sample(chosen: SampleDay) { @choices.change(it => it.sample = chosen) }

pub fn set_cautious(is_on: Bool) {
  @choices.change(it => {
    it.is_cautious = is_on
    if is_on { it.own_time = none }
  })
}

pub fn choose_own_time(time: Mark?) {
  @choices.change(it => {
    it.own_time = time
    if time is not none { it.is_cautious = false }
  })
}

pub fn try_out(pending: Edit?) { @trial = pending }

pub fn make(chosen: Edit) { redraw(with_edit(@saved, chosen).plan) }

// This follows from the plan on the screen, so it's void if another tab has replaced that.
pub fn redraw(drawn: Plan) {
  shown = copy @saved.plan
  change(it => if it.plan == shown { it.plan = drawn })
}

pub fn change(make_change: fn(edit Setup)) { revise(it => @history.change(edit it, make_change)) }

pub fn undo() { revise(it => @history.undo(edit it)) }

pub fn redo() { revise(it => @history.redo(edit it)) }

fn revise(make_change: fn(edit Setup)) {
  // Another tab may have saved something that this one hasn't heard of yet.
  @store.read_again()
  @trial = none
  var next = copy @saved
  make_change(edit next)
  if next == @saved { return }
  @previous = @saved
  @store.set(next)
}

// Undo would otherwise erase what another tab has done.
fn forget_history() {
  @history.clear()
  (@trial, @previous) = (none, none)
}
