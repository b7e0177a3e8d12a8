// What the other buses have sent, and this server has yet to save. Any of it could withdraw a
// clearance, and its sender may have gone out of range, so it's kept until it's saved.
import tasks
import ./exchange { News }
import ./names { Bus }

pub type Content =
  | news(News)
  | loss(count: Size)  // the sender has this many of this bus's own events, which is too many

pub data Delivery { sender: Bus, content: Content }

pub type Tray {
  unsaved: Set<Delivery> = Set(),
  untried: Deque<Delivery> = Deque(),  // those of them that no task has begun to save
  failures: Int = 0,                   // how many saves have failed
}

pub shared port Inbox = Tray {
  add,
  take_untried,
  note_failure,
  remove,
  is_empty,
  failure_count,
  is_saving,
  has_events_of,
}

// Woken when there's something for `take_untried`.
pub const added = tasks.Notify.new()

// Woken when `is_saving` may have become false.
pub const settled = tasks.Notify.new()

// Woken to try the failed saves again at once, in case the disk has been mended.
pub const retry_wanted = tasks.Notify.new()

pub fn Tray.new() -> Tray { Tray {} }

// The same news comes in answer to every poll until it's saved, and is only kept once.
pub fn Tray.add(edit self, delivery: Delivery) {
  claim @unsaved.has(delivery) and @unsaved.has_all(old @unsaved)

  if not @unsaved.add(delivery) { return }
  @untried.push_back(delivery)
  added.wake_all()
}

pub fn Tray.take_untried(edit self) -> Delivery? { @untried.pop_front() }

pub fn Tray.note_failure(edit self) {
  @failures += 1
  settled.wake_all()
}

pub fn Tray.remove(edit self, delivery: Delivery) {
  claim every other in old @unsaved { other == delivery or @unsaved.has(other) }

  _ = @unsaved.swap_remove(delivery)
  settled.wake_all()
}

pub fn Tray.is_empty(self) -> Bool { @unsaved.is_empty() }

pub fn Tray.failure_count(self) -> Int { @failures }

// Whether there's unsaved news, and no save has failed since `failure_count` returned this.
pub fn Tray.is_saving(self, failures: Int) -> Bool {
  not @unsaved.is_empty() and @failures == failures
}

pub fn Tray.has_events_of(self, bus: Bus) -> Bool {
  @unsaved.any(
    delivery => delivery.content is :news(news) and news.entries.any(entry => entry.bus == bus)
  )
}
