// What the page assumes about an office, and its keys.
import widgets/dialog
import widgets/shortcuts
import ./commands

pub view HelpDialog() {
  <dialog.Dialog class="help" aria-label="How the day is played" on.close={commands.close_help()}>
    <header>
      <h2>"How the day is played"</h2>
      <button on.click={commands.close_help()}>"Close"</button>
    </header>
    <div class="columns">
      <ul>
        <li>
          "The same people want the same things whatever you draw, so any change is your plan's doing."
        </li>
        <li>
          "Each minute, a break that's due comes first. Then the free counters call from their own "
          "lines, lowest number first. Each line goes in order of arrival."
        </li>
        <li>
          "A counter that's still free then helps its block's second line, if it has one. It doesn't "
          "hold back for someone who's yet to come, even with a booking."
        </li>
        <li>
          "A service is never cut off, and nor is help. If it runs into a break, the break starts late "
          "and keeps its length."
        </li>
        <li>
          "Helping walk-ins can keep the door open later. Helping appointments adds no slots."
        </li>
        <li>
          "Under To publish, Last admission lets you choose your own time. A walk-in who comes then or "
          "later is turned away at the door. If it's too late to serve all who'd be let in, the door "
          "shuts at the latest time that isn't."
        </li>
        <li>"People come on time for appointments. Anyone who finds no slot is turned away."</li>
        <li>"Anyone who's still in line at closing time is turned away, and their wait counts."</li>
        <li>
          "Tab to a block, and the arrow keys slide it by five minutes. With Shift they move its "
          "end. Enter opens it, and Delete removes it."
        </li>
      </ul>
      <shortcuts.Sheet commands={commands.all}/>
    </div>
  </dialog.Dialog>
}
