// A day planner for a passport desk with five counters.
import ./axis { Axis }
import ./lanes { Lanes }
import ./planner
import ./summary { Summary }

view Page() {
  <div class="app">
    <header class="cover">
      <img src="/icon.svg" alt=""/>
      <hgroup>
        <h1>"Counters and the Queue"</h1>
        <p>"Draw the day on five counters, and see who waits."</p>
      </hgroup>
    </header>
    <main>
      <Summary/>
      <Board/>
    </main>
  </div>
}

view Board() {
  <section class="panel board" aria-label="The plan" style.--hours={planner.hours.length() / 60}>
    <Axis hours={planner.hours}/>
    <Lanes/>
  </section>
}
