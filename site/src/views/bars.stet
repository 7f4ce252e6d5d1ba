// The bars above and below the valley.
import icons { Icon }
import ../commands { Order }
import ../report
import ../session

pub view TopBar() {
  live tally = report.tally(session.world)

  <header>
    <hgroup class="paper">
      <h1>"Where the Harvest Goes " <small>"Year {session.world.year}"</small></h1>
      <p role="status">{report.headline(session.world)}</p>
    </hgroup>
    <ul class="paper tally">
      if @tally.moved is some(moved) { <li class="moved"><b>{moved}</b>" moved"</li> }
      <li><b>{@tally.placed}</b>" placed"</li>
      <li><b>{@tally.applying}</b>" applying"</li>
      <li><b>{@tally.unplaced}</b>" unplaced"</li>
    </ul>
  </header>
}

pub view BottomBar() {
  <footer>
    <div class="paper buttons" role="group" aria-label="Time">
      for order in [Order.pause, :speed_up, :hurry, :next_valley] { <Button order={order}/> }
    </div>
  </footer>
}

view Button(order: Order) {
  <button
    class="ghost"
    aria-label={order.label}
    aria-pressed={commands.is_on(order)}
    data-tip={order.label}
    data-tip-keys={order.keys}
    disabled={not commands.is_possible(order)}
    on.click={commands.run(order)}
  >
    <Icon name={order.icon}/>
  </button>
}
