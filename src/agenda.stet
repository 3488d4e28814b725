// A simulation's clock and its coming events. Events at the same time happen in the order that they
// were added, so that a run always repeats.

data Item<T> { time: Duration, number: Int, event: T }

pub type Agenda<T> {
  pub readonly now: Duration = 0s,
  items: Heap<Item<T>> = Heap(),
  added: Int = 0,
}

pub fn Agenda.new<T>() -> Agenda<T> { Agenda {} }

pub fn Agenda.add(edit self, delay: Duration, take event: T) {
  require delay >= 0s

  @items.push(Item { time: @now + delay, number: @added, event }, (a, b) => is_before(a, b))
  @added += 1
}

// Moves the clock on to the next event, and returns that.
pub fn Agenda.next(edit self) -> T? {
  item = try @items.pop((a, b) => is_before(a, b))
  @now = item.time
  take item.event
}

fn is_before<T>(a: Item<T>, b: Item<T>) -> Bool { (a.time, a.number) < (b.time, b.number) }

test "events come by time, and then in the order that they were added" {
  var agenda = Agenda.new<Char>()
  agenda.add(2s, 'b')
  agenda.add(1s, 'a')
  agenda.add(2s, 'c')
  expect agenda.next() == 'a' and agenda.now == 1s
  agenda.add(1s, 'd')
  for expected in "bcd".chars { expect agenda.next() == expected and agenda.now == 2s }
  expect agenda.next() is none
}
