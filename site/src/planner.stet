// The setup that's being worked on, and the forecast that follows from it.
import ./example
import ./forecast { forecast }

var setup = example.setup()

pub live plan = @setup.plan
pub live hours = @plan.hours
pub live today = forecast(@setup, 1)
