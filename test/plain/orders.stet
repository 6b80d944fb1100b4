// Ways to put a request in order, none of which should make it slow.

import random

pub type Order = natural | reversed | shuffled

pub fn put_in<T: Owned>(order: Order, edit items: List<T>) {
  var rng = random.new(u64(items.size))
  match order {
    :natural => {}
    :reversed => items.reverse()
    :shuffled => rng.shuffle(edit items)
  }
}

pub fn ensure_in_time(name: Str, order: Order, start: MonotonicTime) {
  time = Clock.monotonic() - start
  Log.line("{name}, in {order.name} order, took {time}")
  if time >= 10s { panic("a request takes under ten seconds") }
}
