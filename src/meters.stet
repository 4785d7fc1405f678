// Receives the meters' datagrams, and acknowledges each once its readings are on disk.
import error
import net
import tasks
import server/rules
import ./datagram { Datagram }
import ./readings { minute_of }
import ./rejection { Rejection }
import ./state { database }

const max_datagram_size = 1_400

// Gives each datagram a task of its own, so that many share one write to the disk. Returns when
// it's canceled or the socket fails.
pub fn serve(socket: net.Socket) {
  tasks.workers<Arrival>(
    max_tasks: state.max_homes,
    limits: tasks.request_limits,
    () => next_arrival(socket),
    arrival => {
      if respond(arrival.bytes) is some(reply) { _ = Udp.reply(socket, arrival.sender, reply) }
    },
  )
}

data Arrival { sender: net.Peer, bytes: List<u8> }

fn next_arrival(socket: net.Socket) -> tasks.Next<Arrival> {
  var bytes = List<u8>()
  match Udp.receive(socket, edit bytes, max_datagram_size) {
    :ok(_, sender) => :ok(Arrival { sender, bytes })
    :refused | :timed_out => :not_yet
    :closed | :canceled | :malformed => :done
  }
}

// A stranger gets no reply, since the sender's address may be forged.
fn respond(bytes: [u8]) -> Text? {
  // Readings are saved only for the home that a datagram names, under the key that it's signed
  // with.
  claim before state.State.add_readings(_, home, key, _, _) {
    datagram.parse(bytes) is some(sent) and sent.home == home and sent.is_signed_with(key)
  }

  received = try datagram.parse(bytes)
  key = try database.state().homes.get(received.home)?.key
  if not received.is_signed_with(key) { return none }

  tag = received.tag()
  batch = received.batch() else return "ERR {tag} bad\n"
  tally = database.change(rules.no_caller(), (state, tx) => {
    state.add_readings(received.home, key, batch, minute_of(tx.now))
  }) catch e {
    match e {
      Rejection(_) => return none  // The key was withdrawn while this change waited its turn.
      error.Error(failure) => {
        Log.line("can't save readings: {failure}")
        return "ERR {tag} down\n"
      }
    }
  }

  "OK {tag} {tally.added} {tally.repeated} {tally.untimely}\n"
}
