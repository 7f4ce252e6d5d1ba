// Everything that has a button or a key.
import icons { Drawing }
import widgets/shortcuts { Command }
import ./session

pub table Order | label: Str       | keys: Str | icon: Drawing {
  pause         | "Pause"          | "p"       | icons.pause
  speed_up      | "Triple speed"   | "f"       | icons.fast_forward
  hurry         | "Settle at once" | "s"       | icons.skip_forward
  next_valley   | "New valley"     | "n"       | icons.dices
}

pub live all = Order.all
  .filter(order => is_possible(order))
  .map(order => Command { id: order, label: order.label, keys: order.keys })

pub fn is_possible(order: Order) -> Bool {
  match order {
    :hurry => session.world.season == :bargaining
    else => true
  }
}

// Whether a switch is on. It's none for a command that isn't a switch.
pub fn is_on(order: Order) -> Bool? {
  match order {
    :pause => session.is_paused
    :speed_up => session.is_fast
    else => none
  }
}

pub fn run(order: Order) {
  match order {
    :pause => session.toggle_pause()
    :speed_up => session.toggle_pace()
    :hurry => session.hurry()
    :next_valley => session.next_valley()
  }
}
