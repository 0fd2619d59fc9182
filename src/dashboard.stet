// Answers a dashboard's queries over TCP. Each query is a line, and each reply is a line of JSON.
import json
import logging
import net
import semaphore
import tasks
import time { YearMonth }
import server/listener
import ./engine
import ./ledger { StatementQuery }
import ./monitor { Query }
import ./roster { Name }

const max_line_size = 256

// The largest roster's reply is about 1 MB, and making it takes a few times that.
const max_reply_memory = 4 << 20
const max_rest = 10ms

// Replies are made one at a time. They share a core with the collector, whose socket overflows if
// it waits behind several.
pub shared port Turns = semaphore.Semaphore

pub const options: listener.Options = listener.Options {
  files_per_connection: 0,
  shutdown_timeout: 4s,
}

type Request = status(Query) | statement(StatementQuery)

fn parse_query(line: [u8]) -> Request? {
  match (try line.utf8()).words().list() {
    ["status"] => :status(:all)
    ["status", name] => :status(:one(try Name.of(name)))
    ["statement", month] => :statement(StatementQuery { month: try YearMonth.parse(month) })
    ["statement", month, name] =>
      :statement(StatementQuery { month: try YearMonth.parse(month), peer: try Name.of(name) })
    else => none
  }
}

fn error_reply(code: Str) -> Text { json.object().put("error", code).finish() }

fn respond(request: Request) -> Text {
  match request {
    :status(query) => json.encode(engine.report(query) else return error_reply("unknown_peer"))
    :statement(query) =>
      json.encode(engine.statements(query) else return error_reply("no_statement"))
  } catch e {
    logging.error("can't answer a query", [("reason", "{e}")])
    error_reply("unavailable")
  }
}

fn respond_in_turn(edit connection: listener.Connection, request: Request) -> Text {
  semaphore.with_permit(Turns, () => {
    connection.reserve_memory(max_reply_memory)
    began = Clock.monotonic()
    reply = respond(request)

    // The collector gets as long as that took, to catch up.
    _ = tasks.sleep(min(Clock.monotonic() - began, max_rest))
    reply
  }) catch tasks.CancelReason(_) {
    error_reply("unavailable")
  }
}

pub fn handle_connection(edit connection: listener.Connection) {
  loop {
    connection.mark_idle()
    line = connection.read_line(max_line_size)

    // A bad line closes the connection, since the client may be speaking some other protocol.
    request = parse_query(line) else return connection.send("{error_reply("bad_query")}\n")
    var reply = respond_in_turn(edit connection, request)
    reply.push('\n')
    connection.send(reply)
  }
}

pub fn send_goodbye(socket: net.Conn, reason: listener.EndReason) {
  match reason {
    :full => _ = Net.write(socket, "{error_reply("unavailable")}\n")
    :too_long => _ = Net.write(socket, "{error_reply("bad_query")}\n")
    :draining | :idle | :stopped(_) | :closed | :aborted => {}
  }
}
