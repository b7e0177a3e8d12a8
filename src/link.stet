// Carries the exchange over UDP. A datagram that can't be sent or read is as good as lost, and the
// next poll makes up for it. News that arrives is left in the inbox, which saves it.
import keys
import net
import settings
import tasks
import server/saved_state
import ./contacts { Contacts, Standing }
import ./datagram { Envelope }
import ./exchange { Dispute, Message }
import ./inbox { Delivery, Inbox }
import ./journal { Mark }
import ./names { Bus }
import ./setup { Setup }
import ./state { database, save_report, State }

const poll_interval = 250ms

// In a flood, the rest wait in the socket's buffer, or are lost.
const max_datagrams_at_once = 64

pub data Link {
  setup: Setup,
  fingerprint: u64,  // the setup's, which takes a while to work out for a long roster
  addresses: Map<Bus, settings.Peer>,
  socket: net.Socket,
  key: keys.Key,
}

// Each peer has its own task, so that a slow lookup of one host doesn't delay the others.
pub fn Link.poll_all(self) { _ = tasks.map(@setup.peers, peer => @keep_polling(peer)) }

fn Link.keep_polling(self, peer: Bus) {
  @poll(peer)
  while tasks.sleep(poll_interval) is :woke { @poll(peer) }
}

pub fn Link.poll(self, peer: Bus) {
  @send(peer, :poll(@marks()))
  if database.state().awaited_buses().has(peer) or Contacts.is_disputing(peer) {
    @send(peer, :inquiry(contacts.current_token(peer)))
  }
}

fn Link.marks(self) -> List<Mark> { exchange.marks_of(@setup, database.state()) }

// Even an answer goes to the configured address, so a replayed poll can't direct it elsewhere.
fn Link.send(self, peer: Bus, message: Message) {
  envelope = Envelope { fingerprint: @fingerprint, sender: @setup.bus, message }
  sealed = datagram.seal(@key, peer, envelope) else return
  address = @addresses[peer]
  _ = Udp.send(@socket, address.host, address.port, sealed)
}

// Returns when the task is canceled, or the socket fails.
pub fn Link.receive_all(self) {
  tasks.workers<List<u8>>(
    max_tasks: max_datagrams_at_once,
    limits: tasks.request_limits,
    () => @next_datagram(),
    received => @handle_datagram(received),
  )
}

fn Link.next_datagram(self) -> tasks.Next<List<u8>> {
  var received = List<u8>()
  match Udp.receive(@socket, edit received, datagram.max_size) {
    :ok(_, _) => :ok(received)
    :refused | :timed_out => :not_yet
    :closed | :canceled | :malformed => :done
  }
}

fn Link.handle_datagram(self, received: [u8]) {
  envelope = datagram.open(@key, @setup.bus, received) else return
  if not @setup.peers.has(envelope.sender) { return }
  standing = @handle_envelope(envelope) catch dispute { return @raise(envelope.sender, dispute) }
  Contacts.note(envelope.sender, standing, Clock.monotonic())
  contacts.save_disputes()
}

pub fn Link.raise(self, peer: Bus, dispute: Dispute) {
  Contacts.note(peer, :disputed(dispute.bus), Clock.monotonic())
  @send(peer, :dispute(dispute))
  contacts.save_disputes()
}

fn Link.handle_envelope(self, envelope: Envelope) -> Standing fails Dispute {
  // Another bus only hears of events that are on disk.
  claim before exchange.news_for(_, source, _, _) {
    last saved_state.Database<State>.state(_) returned saved and identical(source, saved.value)
  }

  // News is only taken in from a server that has the same trip, buses and roster.
  claim before Inbox.add(_) { envelope.fingerprint == @fingerprint }

  // News that's taken in goes in the inbox, unless the saved state already has it.
  claim if succeeds and result is :heard and envelope.message is :news(news) {
    exchange.is_new(_, _, news) returned false
      or Inbox.add(Delivery { sender: envelope.sender, content: :news(news) }) called
  }

  // A dispute only ends on a report that repeats its sender's current token.
  claim if succeeds and result is :in_step {
    envelope.message is :report(token, _)
      and last contacts.current_token(envelope.sender) returned current
      and token == current
  }

  Envelope { fingerprint, sender, message } = envelope
  if fingerprint != @fingerprint or not datagram.is_well_formed(@setup, message) {
    return :other_trip
  }

  match message {
    :poll(marks) => {
      if database.state().loss_in_poll(@setup, sender, marks) is some(count) {
        Inbox.add(Delivery { sender, content: :loss(count) })
      }

      news = exchange.news_for(@setup, database.state(), sender, marks)
      if news is some(found) { @send(sender, :news(found)) }
    }
    :news(news) => if exchange.is_new(@setup, database.state(), news) {
      Inbox.add(Delivery { sender, content: :news(news) })
    }
    // This gets no answer, or two servers would answer each other forever.
    :dispute(dispute) => return :disputed(dispute.bus)
    // The sender's recovery mustn't end without its lost events that are still to be saved here.
    :inquiry(token) => if not Inbox.has_events_of(sender) {
      @send(sender, :report(token, @marks()))
    }
    :report(token, marks) => if token == contacts.current_token(sender) {
      save_report(@setup, sender, marks)

      // A dispute may have come in while that was saved.
      if token == contacts.current_token(sender)
          and exchange.has_all(@setup, database.state(), marks) {
        return :in_step
      }
    }
  }

  :heard
}
