// A lane for each counter, with the blocks that are drawn on it and, under them, how the day went.
import ./axis { place, width }
import ./block_form
import ./clock { span_text, step }
import ./drawing
import ./edits
import ./plan { Block, Counter, counter_count }
import ./planner
import ./search
import ./visit { Spell }

pub view Lanes() {
  for counter in 0..counter_count {
    <div class="band" role="group" aria-label="Counter {counter + 1}" tabindex="-1">
      <span class="band-label"><span class="wide-only">"Counter "</span>{counter + 1}</span>
      <Lane counter={counter}/>
    </div>
  }
}

view Lane(counter: Counter) {
  <div
    class="track lane"
    class.moving={drawing.tool == :move}
    id="lane-{counter + 1}"
    role="presentation"
    on.click={if drawing.clicked_block(counter, event) is some(block) { block_form.open(block) }}
    on.pointerdown={drawing.press(counter, event)}
    on.pointermove={drawing.follow(event)}
    on.pointerup={drawing.release(event)}
    on.pointercancel={drawing.cancel()}
  >
    for block in planner.plan.blocks_of(counter) key block.from { <DrawnBlock block={block}/> }
    <Played counter={counter}/>
    if search.suggestion?.block is some(block) and block.counter == counter {
      <div
        class="suggested"
        data-duty={block.role.duty.name}
        style.left="{place(planner.hours, block.from)}%"
        style.width="{width(planner.hours, block.from, block.to)}%"
      ></div>
    }
  </div>
}

view DrawnBlock(block: Block) {
  live delay = planner.today.rests.first_where(rest => rest.planned == block)?.delay() else 0

  <button
    class="block plain"
    id={id_of(block)}
    data-duty={block.role.duty.name}
    aria-label={describe(block)}
    style.left="{place(planner.hours, block.from)}%"
    style.width="{width(planner.hours, block.from, block.to)}%"
    on.click={if event.click_count == 0 { block_form.open(block) }}
    on.keydown={press_key(block, event)}
  >
    <b>{block.role.duty.label}</b>
    if @delay > 0 {
      <span class="delay">"{@delay} min late"</span>
    } else if block.role.second is some(line) {
      <span class="with-second">
        <span class="times">"{span_text(block.from, block.to)} · "</span>
        <span class="second">"helps {line.plural()}"</span>
      </span>
      <i class="mark" data-duty={line.name}></i>
    } else {
      <span class="times">{span_text(block.from, block.to)}</span>
    }
  </button>
}

fn id_of(block: Block) -> HtmlName { "block-{block.counter}-{block.from}" }

// The arrows slide the block that has the focus, and with Shift they move its end.
fn press_key(block: Block, event: KeyEvent) {
  if event.ctrl or event.alt or event.meta { return }

  // In the middle of a drag, the block that's shown may not be the one in the plan.
  if planner.setup != planner.saved { return }
  match event.key {
    "ArrowLeft" => keep_focus_on(drawing.nudge(block, -step, event.shift))
    "ArrowRight" => keep_focus_on(drawing.nudge(block, step, event.shift))
    "Delete" | "Backspace" => planner.make(edits.erase(block))
    "Shift" => return
    else => return drawing.end_key_run()
  }

  event.prevent_default()
}

// The block may have joined a neighbor, and so start somewhere else.
fn keep_focus_on(block: Block) {
  if planner.plan.block_at(block.counter, block.from) is some(shown) { Window.focus(id_of(shown)) }
}

fn describe(block: Block) -> Text {
  helps = block.role.second.map(line => ", helps {line.plural()}") else ""
  "Counter {block.counter + 1}, {block.role.duty.label}{helps}, {span_text(block.from, block.to)}"
}

// Each service and break where it really fell, which shows the overruns and the idle time.
view Played(counter: Counter) {
  live served = planner.today.visits.filter(visit => {
    visit.outcome is :served(service) and service.counter == counter
  })

  <div class="played" aria-hidden="true">
    for i, visit in @served key i {
      if visit.outcome is :served(service) {
        <Stretch spell={service} data-duty={visit.visitor.line.name}/>
      }
    }
    for i, rest in planner.today.rests key i {
      if rest.taken.counter == counter { <Stretch spell={rest.taken} data-duty="rest"/> }
    }
  </div>
}

view Stretch(spell: Spell, ...i) {
  <i
    style.left="{place(planner.hours, spell.from)}%"
    style.width="{width(planner.hours, spell.from, spell.to)}%"
    ...
  ></i>
}
