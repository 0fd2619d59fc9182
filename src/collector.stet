// Receives the routers' datagrams, has the engine record them, and logs those that are dropped.
//
// Counters are cumulative, so the next sample makes up for one that's dropped anywhere here.
import keys
import logging
import net
import queue
import rate_limit
import sockets { Datagrams }
import tasks
import ./engine
import ./peer_log { Fields, interface_fields, sample_fields }
import ./roster
import ./wire { Signed }

// Nothing reads the socket while an hour begins or a snapshot is made, so its buffer needs room for
// a sample from every interface. The system charges far more for a datagram than its own size.
const socket_buffer_size = 2_048 * roster.max_interfaces

// Samples wait in a queue while the disk syncs. There's room for several from every interface.
const max_waiting = 4 * roster.max_interfaces
const max_batch_size = 1_000

// No datagram is larger. The runtime would drop one that was, and log that in its own way.
const max_datagram_size = 65_535

// Opens the socket that routers send their samples to.
pub fn listen(host: net.Host, port: net.Port) -> net.Socket {
  socket = net.listen_udp(host, port)

  // Linux gives what it may, and says nothing. Another system may refuse, and keep the usual size.
  if Datagrams.set_option(socket, :receive_buffer, :number(socket_buffer_size)) is :failed(e) {
    logging.warn("can't make room for a burst of samples", [("reason", "{e}")])
  }

  socket
}

pub fn run(socket: net.Socket, key: keys.Key) {
  _ = queue.Queue<Signed>.new(max_waiting).with_handle(
    inbox => tasks.all(
      () => receive(socket, key, sample => queue.try_put(inbox, sample)),
      () => {
        var drops = DropLog {}
        while queue.pop_many(inbox, max_batch_size) is :ok(batch) { record(batch, edit drops) }
      },
    )
  )
}

fn receive(socket: net.Socket, key: keys.Key, enqueue: fn(Signed) -> Bool) {
  var drops = DropLog {}, datagram = List<u8>()
  datagram.reserve(max_datagram_size + 1)  // Receiving is twice as fast with room to spare.
  loop {
    datagram.clear()
    :ok(_, sender) = Udp.receive(socket, edit datagram, max_datagram_size) else {
      if tasks.is_canceled() { return }
      panic("the socket for samples only closes with the server")
    }

    sample = wire.open(key, datagram) catch e {
      reason: DropReason = match e {
        wire.Rejection(:malformed) => :malformed
        wire.Rejection(:bad_signature) => :bad_signature
        keys.CheckError(_) => :signature_unchecked
      }

      drops.note(
        reason,
        if sender.endpoint() is some(address) { [("from", "{address}")] } else { [] },
      )
      continue
    }

    if not enqueue(sample) { drops.note(:overloaded, []) }
  }
}

fn record(batch: [Signed], edit drops: DropLog) {
  claim before engine.record(recorded) { recorded == batch.map(signed => signed.sample) }

  samples = batch.map(signed => signed.sample)
  outcomes = engine.record(samples) catch e {
    if not tasks.is_canceled() { drops.note(:not_saved, [("error", "{e}")]) }
    return
  }

  for index, sample in samples {
    match outcomes[index] {
      some(recorded) => if recorded.step is :stale {
        drops.note(:duplicate_or_older, sample_fields(sample, recorded.peer))
      }
      none => drops.note(:unlisted_interface, interface_fields(sample.interface))
    }
  }
}

// ## The log

type DropReason =
  | malformed
  | bad_signature
  | signature_unchecked
  | overloaded
  | not_saved
  | unlisted_interface
  | duplicate_or_older

// Anyone can send datagrams, so each reason is logged only so often.
type DropLog { limiters: Map<DropReason, rate_limit.Window> = Map() }

const drop_log_limit = rate_limit.WindowLimit { n: 1, per: 1m }

fn DropLog.note(edit self, reason: DropReason, take fields: Fields) {
  edit limiter = @limiters.get_or_insert(reason, rate_limit.Window.new())
  if limiter.try_take(drop_log_limit, Clock.monotonic()) is not :allowed { return }
  fields.insert(0, ("reason", "{reason}"))
  logging.warn("dropped a sample", fields)
}
