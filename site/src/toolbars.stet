// The buttons in the page's header, and the drawing tools over the lanes.
import icons { Icon }
import widgets/menus
import widgets/toasts
import ./block_form
import ./commands
import ./drawing { Tool }
import ./example
import ./plan { Plan }
import ./planner

pub view Actions() {
  <div class="actions">
    <button class="ghost" disabled={not planner.can_undo} on.click={commands.run(:undo)}>
      <Icon name={icons.undo_2}/>
      <span class="word">"Undo"</span>
    </button>
    <button class="ghost" disabled={not planner.can_redo} on.click={commands.run(:redo)}>
      <Icon name={icons.redo_2}/>
      <span class="word">"Redo"</span>
    </button>
    <menus.Menu class="ghost" aria-label="More">
      view label() { <Icon name={icons.ellipsis}/> }
      <menus.MenuItem on.click={commands.run(:help)}>"How the day is played"</menus.MenuItem>
      <menus.MenuItem on.click={clear_counters()}>"Clear the counters"</menus.MenuItem>
      <menus.MenuItem on.click={load_example()}>"Go back to the example"</menus.MenuItem>
    </menus.Menu>
  </div>
}

fn clear_counters() {
  planner.change(it => it.plan = Plan(it.plan.hours, []))
  toasts.show("The counters are clear. Undo brings the plan back.")
}

fn load_example() {
  planner.change(it => it = example.setup())
  toasts.show("This is the example again. Undo brings your own day back.")
}

pub view Tools() {
  <div class="toolbar">
    <div class="tools" role="group" aria-label="Drawing tools">
      for command in commands.tools key command.label {
        :pick(tool) = command.id else continue
        <button
          aria-pressed={drawing.tool == tool}
          aria-keyshortcuts={command.keys}
          data-duty={if tool is :brush(duty) { duty.name } else { "closed" }}
          data-tip={tip(tool)}
          data-tip-keys={command.keys.upper_ascii()}
          on.click={commands.run(command.id)}
        >
          match tool {
            :move => <Icon name={icons.move_horizontal}/>
            :brush(:closed) => <Icon name={icons.eraser}/>
            :brush(_) => <i class="swatch"></i>
          }
          {command.label}
        </button>
      }
    </div>
    <button class="ghost" on.click={block_form.open_new()}>
      <Icon name={icons.plus}/>"Add a block"
    </button>
  </div>
  <p class="hint">"{tip(drawing.tool)}. Click a block for exact times."</p>
}

fn tip(tool: Tool) -> Text {
  match tool {
    :move => "Drag a block to slide it, or drag one of its ends"
    :brush(:closed) => "Drag along a counter to close it"
    :brush(:rest) => "Drag along a counter to draw a break"
    :brush(duty) => "Drag along a counter to give it to {duty.label.lower_ascii()}"
  }
}
