// Handles one connection. Its document belongs to its task, and nothing is shared with the others.
import json
import net
import tasks
import server/listener
import ./protocol { Reply, Request }
import ./session { Session }

const max_message_size = 16 << 20

// Someone who has sent a page may linger over a line, or put the app down for a while.
const reader_idle_timeout = 12h

const never_woken = tasks.Notify.new()

pub const options: listener.Options = listener.Options {
  shutdown_timeout: 4s,
  read_timeout: 60s,
  queues_new_callers: false,  // Else a new reader waits for as long as others keep the core busy.
  limits: tasks.Limits { cpu: :per_slice(30s), memory: 256 << 20 },
  files_per_connection: 0,
  memory_per_connection: 4 << 20,  // a long newsletter
}

// Pages are analyzed ahead of the reader one at a time, and only while the app has nothing to say.
// So a request never waits for more than one page that neither it nor an earlier request needs.
pub fn handle_connection(edit connection: listener.Connection) uses network.io, tasks, Clock, Log {
  // A document has no way out but its own connection. The `uses` list rules out files and any port
  // that could hold shared state, and these rule out the log and other sockets.
  claim never uses network except [
    listener.Connection.read_line,
    listener.Connection.wait_for_input_or,
    listener.Connection.send,
    listener.Connection.flush,
  ]
  claim never uses Log except [listener.Connection.send]
  claim before listener.Connection.send(to, _) { to.socket == old connection.socket }
  claim before listener.Connection.flush(to) { to.socket == old connection.socket }
  claim before listener.Connection.read_line(from, _) { from.socket == old connection.socket }

  // No reply is held back while a page is analyzed.
  claim before Session.analyze {
    after listener.Connection.send returned _ { listener.Connection.flush returned _ }
  }

  var session = Session()
  loop {
    while session.next_owed() is some(reply) { deliver(edit connection, reply) }
    if not session.document.pages.is_empty() { connection.idle_timeout = reader_idle_timeout }
    connection.mark_idle()  // A shutdown doesn't wait for a connection that is between requests.
    if session.document.next_to_analyze() is some(index) and is_quiet(edit connection) {
      session.analyze(index)
      continue
    }

    line = connection.read_line(max_message_size)
    request = json.decode_strict<Request>(line) catch e {
      deliver(edit connection, protocol.error("bad_request", "{e}"))

      // A client that doesn't even send an object may be speaking some other protocol.
      if line.trim_start().starts_with("\{") { continue } else { return }
    }

    if session.answer(request) is some(reply) { deliver(edit connection, reply) }
  }
}

// `send` alone would hold the reply back if another request had come, however slow that one is.
fn deliver(edit connection: listener.Connection, reply: Reply) {
  connection.send(reply.encode())
  connection.flush()
}

fn is_quiet(edit connection: listener.Connection) -> Bool {
  connection.wait_for_input_or(never_woken, 1ms, () => false) is :timed_out
}

// The listener calls this whenever a connection ends, unless handle_connection returned normally.
pub fn send_goodbye(socket: net.Conn, reason: listener.EndReason) {
  goodbye = match reason {
    :full => protocol.error("server_full", "the server has no room for this connection")
    :too_long => protocol.error("message_too_long", "a message is at most 16 MiB")
    :idle => protocol.error("timed_out", "the connection was silent for too long")
    :draining => protocol.error("shutting_down", "the server is shutting down")
    :stopped(_) | :closed | :aborted => return
  }

  _ = Net.write(socket, goodbye.encode())
}
