// The bars above and below the valley.
import icons { Icon }
import ../commands { Order }
import ../editor
import ../hand { Tool }
import ../reader
import ../report
import ../session
import ../steering

const reading_words = "Time stands still, and the map shows the step that you're reading."

pub view TopBar() {
  live tally = if reader.story is some(story) {
    report.tally_at(story, reader.number)
  } else {
    report.tally(session.world)
  }

  <header>
    <hgroup class="paper">
      <h1>"Where the Harvest Goes " <small>"Year {session.world.year}"</small></h1>
      <p role="status">
        {if session.is_reading { reading_words } else { report.headline(session.world) }}
      </p>
    </hgroup>
    <ul class="paper tally">
      if @tally.moved is some(moved) { <li class="moved"><Moved count={moved}/></li> }
      <li><b>{@tally.placed}</b>" placed"</li>
      <li><b>{@tally.applying}</b>" applying"</li>
      <li><b>{@tally.unplaced}</b>" unplaced"</li>
    </ul>
  </header>
}

// Once offers have settled, this figure opens the story.
view Moved(count: Int) {
  if reader.can_open() {
    <button
      id="moved"
      class="plain"
      aria-expanded={session.is_reading}
      data-tip={if session.is_reading { "Close the story" } else { "Read the story" }}
      data-tip-keys={Order.story.keys.upper_ascii()}
      on.click={commands.run(:story)}
    >
      <b><Icon name={Order.story.icon}/>{count}</b>" moved"
    </button>
  } else {
    <b>{count}</b>" moved"
  }
}

pub view BottomBar() {
  <footer>
    <p class="hint">
      <span>
        {
          if session.is_reading {
            story_hint
          } else if steering.is_on {
            keys_hint
          } else {
            hint_for(editor.hand.tool)
          }
        }
      </span>
    </p>
    <div class="paper buttons" role="group" aria-label="Tools">
      for order in [Order.look, :mill, :road, :shears] { <Button order={order} has_text={true}/> }
    </div>
    <div class="paper buttons" role="group" aria-label="History">
      for order in [Order.undo, :redo] { <Button order={order}/> }
    </div>
    <div class="paper buttons" role="group" aria-label="World">
      for order in [Order.pause, :speed_up, :hurry, :next_valley, :help] { <Button order={order}/> }
    </div>
  </footer>
}

pub const keys_hint =
  "Arrows move the cursor, and + and - zoom. Enter clicks. Space starts a drag, and ends it."

const story_hint = "Fields with a white border moved. Click one to find it in the story."

table hint_for(tool: Tool) -> Str {
  :look   => "Click a mill to resize it, or drag it somewhere else. Click a field to choose its crop."
  :mill   => "Click where the new mill should stand."
  :road   => "Drag along the hedges to lay a road. Cross the river to build a bridge."
  :shears => "Click a road, or drag across several, to cut them."
}

view Button(order: Order, has_text: Bool = false) {
  <button
    class="ghost"
    aria-label={order.label}
    aria-pressed={commands.is_on(order)}
    data-tip={order.label}
    data-tip-keys={order.keys.replace("mod", "ctrl").upper_ascii()}
    disabled={not commands.is_possible(order)}
    on.click={commands.run(order)}
  >
    <Icon name={order.icon}/>
    if has_text { <span class="wide-only">{order.label}</span> }
  </button>
}
