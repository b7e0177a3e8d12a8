// What the other buses have sent, and this server has yet to save. Any of it could withdraw a
// clearance, and its sender may have gone out of range, so it's kept until it's saved.
import tasks
import server/rules
import ./contacts
import ./exchange { Dispute, News }
import ./link { Link }
import ./names { Bus }
import ./setup { Setup }
import ./state { database }

// The rest wait their turn.
const max_saves_at_once = 64

const retry_interval = 250ms

// How often `wait_until_saved` asks whether it should go on waiting.
const recheck_interval = 250ms

pub type Content =
  | news(News)
  | loss(count: Size)  // the sender has this many of this bus's own events, which is too many

pub data Delivery { sender: Bus, content: Content }

pub type Tray {
  unsaved: Set<Delivery> = Set(),
  untried: Deque<Delivery> = Deque(),  // those of them that no task has begun to save
  failures: Int = 0,                   // how many saves have failed
}

pub shared port Inbox = Tray {
  add,
  take_untried,
  note_failure,
  remove,
  is_empty,
  failure_count,
  is_saving,
  has_events_of,
}

// Woken when there's something for `take_untried`.
const added = tasks.Notify.new()

// Woken when `is_saving` may have become false.
const settled = tasks.Notify.new()

// Woken to try the failed saves again at once, in case the disk has been mended.
const retry_wanted = tasks.Notify.new()

pub fn Tray.new() -> Tray { Tray {} }

// The same news comes in answer to every poll until it's saved, and is only kept once.
pub fn Tray.add(edit self, delivery: Delivery) {
  claim @unsaved.has(delivery) and @unsaved.has_all(old @unsaved)

  if not @unsaved.add(delivery) { return }
  @untried.push_back(delivery)
  added.wake_all()
}

pub fn Tray.take_untried(edit self) -> Delivery? { @untried.pop_front() }

pub fn Tray.note_failure(edit self) {
  @failures += 1
  settled.wake_all()
}

pub fn Tray.remove(edit self, delivery: Delivery) {
  claim every other in old @unsaved { other == delivery or @unsaved.has(other) }

  _ = @unsaved.swap_remove(delivery)
  settled.wake_all()
}

pub fn Tray.is_empty(self) -> Bool { @unsaved.is_empty() }

pub fn Tray.failure_count(self) -> Int { @failures }

// Whether there's unsaved news, and no save has failed since `failure_count` returned this.
pub fn Tray.is_saving(self, failures: Int) -> Bool {
  not @unsaved.is_empty() and @failures == failures
}

pub fn Tray.has_events_of(self, bus: Bus) -> Bool {
  @unsaved.any(
    delivery => delivery.content is :news(news) and news.entries.any(entry => entry.bus == bus)
  )
}

// This has its own tasks, so that a stalled disk doesn't leave news unread in the socket.
pub fn save_all(link: Link) {
  tasks.workers<Delivery>(
    max_tasks: max_saves_at_once,
    () => added.wait_for_item(() => Inbox.take_untried()),
    delivery => keep_trying(link, delivery),
  )
}

fn keep_trying(link: Link, delivery: Delivery) {
  // News only leaves the inbox once it's saved, or has been raised as a dispute.
  claim before Inbox.remove(removed) {
    removed == delivery and (save_isolated returned _ or Link.raise called)
  }

  var has_failed = false
  loop {
    has_learned = save_isolated(link.setup, delivery) catch e {
      if e is Dispute(dispute) {
        link.raise(delivery.sender, dispute)
        return Inbox.remove(delivery)
      }

      if not has_failed { Log.line("can't save another bus's news: {e}") }
      has_failed = true
      Inbox.note_failure()
      _ = retry_wanted.wait(retry_interval)
      if tasks.is_canceled() { return }
      continue
    }

    Inbox.remove(delivery)

    // There may be more. Asking only after progress keeps repeated news from multiplying.
    if has_learned { link.poll(delivery.sender) }
    return
  }
}

// A panic counts as a failure to save.
fn save_isolated(setup: Setup, delivery: Delivery) -> Bool {
  tasks.isolated(limits: tasks.request_limits, () => save(setup, delivery))
}

// Returns whether any events were new.
fn save(setup: Setup, delivery: Delivery) -> Bool {
  database.change(rules.no_caller(), (state, _) => match delivery.content {
    :news(news) => exchange.absorb(setup, edit state, news)
    :loss(count) => {
      state.notice_polled_loss(setup, delivery.sender, count)
      false
    }
  })
}

// Returns once all the news is saved, a fresh try has failed or the caller no longer needs it.
pub fn wait_until_saved(is_needed: fn() -> Bool) {
  failures = Inbox.failure_count()
  while Inbox.is_saving(failures) and is_needed() {
    retry_wanted.wake_all()
    _ = settled.wait_until(recheck_interval, () => not Inbox.is_saving(failures))
    if tasks.is_canceled() { return }
    contacts.save_disputes()  // Some of the news may have been raised as one.
  }
}
