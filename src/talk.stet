// Handles one engineer's connection: it reads each line, and sends the reply.
import error
import net
import tasks
import server/auth_throttle
import server/config
import server/listener
import ./commands
import ./protocol
import ./rejection { Rejection }

const max_line_size = 1_024

pub const options: listener.Options = listener.Options {
  idle_timeout: 10m,
  request_read_timeout: 30s,
  shutdown_timeout: 4s,
  limits: tasks.Limits { cpu: :per_slice(2m) },  // A report compares every pair of homes.
}

// The first line has to be "AUTH token".
pub fn handle_connection(edit connection: listener.Connection, engineers: config.Tokens) {
  // Nobody reads or changes anything without an engineer's token.
  claim before commands.run(_) { auth_throttle.verify_token_text returned :valid(_) }

  connection.mark_idle()
  line = connection.read_line(max_line_size).utf8_lossy()
  token = line.strip_prefix("AUTH ") else return connection.send("ERR denied\n")
  match auth_throttle.verify_token_text(connection.socket, token, engineers) {
    :valid(engineer) => {
      connection.send("OK {engineer}\n")
      answer_requests(edit connection)
    }
    :invalid => connection.send("ERR denied\n")
    :try_later => connection.send("ERR busy\n")
  }
}

fn answer_requests(edit connection: listener.Connection) {
  loop {
    connection.mark_idle()  // A shutdown doesn't wait for a connection that is between requests.
    line = connection.read_line(max_line_size)
    reply = commands.run(protocol.parse(line)) catch e {
      match e {
        // The client may be speaking another protocol, so its later lines mustn't run as commands.
        Rejection(:unknown) => return connection.send("ERR unknown\n")
        Rejection(reason) => "ERR {reason.name}"
        error.Error(failure) => {
          Log.line("can't save a change: {failure}")
          return connection.send("ERR down\n")
        }
      }
    }

    connection.send("{reply}\n")
  }
}

pub fn send_goodbye(socket: net.Conn, reason: listener.EndReason) {
  match reason {
    :full => _ = Net.write(socket, "ERR busy\n")
    :too_long => _ = Net.write(socket, "ERR unknown\n")
    :draining | :idle | :stopped(_) | :closed | :aborted => {}
  }
}
