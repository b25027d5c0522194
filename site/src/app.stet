// A day planner for a passport desk with five counters.
import widgets/toasts
import widgets/tooltips
import ./adviser { Adviser }
import ./axis { Axis, DoorLine, Playhead }
import ./block_form { BlockDialog }
import ./charts { QueueChart, WaitChart }
import ./commands
import ./hall { Hall }
import ./help { HelpDialog }
import ./lanes { Lanes }
import ./notice { Notice }
import ./other_days { OtherDays }
import ./planner
import ./playback
import ./register { Register }
import ./summary { Summary }
import ./toolbars { Actions, Tools }
import ./typical_day { TypicalDay }

view Page() {
  <div class="app" on.keydown={commands.press(event)}>
    <header class="cover">
      <img src="/icon.svg" alt=""/>
      <hgroup>
        <h1>"Counters and the Queue"</h1>
        <p>"Draw the day on five counters, and see who waits."</p>
      </hgroup>
      <Actions/>
    </header>
    if planner.is_unreadable {
      <p class="unreadable danger" role="alert">
        "The saved day couldn't be read, so this is the example."
      </p>
    }
    <main>
      <Summary/>
      <Board/>
      <div class="column beside">
        <Hall/>
        <Adviser/>
        <Notice/>
      </div>
      <div class="column">
        <TypicalDay/>
        <OtherDays/>
        <Register/>
      </div>
    </main>
    <BlockDialog/>
    if commands.shows_help { <HelpDialog/> }
    <tooltips.Tooltips/>
    <toasts.ToastList/>
  </div>
}

view Board() {
  <section class="panel board" aria-label="The plan" style.--hours={planner.hours.length() / 60}>
    <Tools/>
    <div class="timeline">
      <Axis hours={planner.hours}/>
      <Lanes/>
      <QueueChart/>
      <Playhead hours={planner.hours} time={playback.minute}/>
      <DoorLine hours={planner.hours} time={planner.today.last_admission}/>
    </div>
    <WaitChart/>
    <p class="footnote">
      "The strip under each counter shows its services and breaks as they really fall."
    </p>
  </section>
}
