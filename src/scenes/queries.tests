// What a dashboard may send, and what becomes of its connection.
import server/scenarios { checkpoint, close, send_sigterm, start, write_bytes }
import ../main { ask, status, two_peers, with_acme, with_server, write_roster }

with scenarios

test "the dashboard can ask for every peer, or for one" {
  with_server(() => {
    expect ask("status").int_at("peers.size") == 2

    bolt = ask("status bolt")
    expect bolt.int_at("peers.size") == 1
    expect bolt.text_at("peers.0.name") == "bolt" and bolt.json_at("peers.0.limit") == "1.50"
    expect ask("status nobody").text_at("error") == "unknown_peer"
  })
}

test "a peer with the longest name can be asked for" {
  name = "x".repeat(64)
  with_server(() => {
    write_roster(two_peers(second: name))
    start([])
    expect status(name).text_at("peers.0.name") == name
  })
}

test "queries that are sent ahead are answered in order, and a minute's silence ends them" {
  with_acme("2027-03-05 10:00", () => {
    expect ask("status acme\r\nstatus nobody\nstatement 2027-03").body.lines() == [
      status("acme").body.trim(),
      `{"error":"unknown_peer"}`,
      `{"month":"2027-03","final":false,"peers":[]}`,
    ]

    early = write_bytes("dashboard", "", 55s)
    expect early.bytes().is_empty() and not early.is_closed()
    late = write_bytes("dashboard", "", 6s)
    expect late.bytes().is_empty() and late.is_closed()
  })
}

test "a line that isn't a query closes the connection" {
  with_server(() => {
    reply = ask(each("hello\nstatus", "status acme bolt", "x".repeat(300)))
    expect reply.bytes() == "\{\"error\":\"bad_query\"}\n"
    expect reply.is_closed()
  })
}

test "a statement needs a well-formed month, and at most one name" {
  months = ["", " acme", " 2027-1", " 2027-13", " 2027-00", " 2027-01-10", " +027-01", " 2027-+1"]
  others = [" 02027-01", " 2027/01", " acme 2027-01", " 2027-01 acme bolt", " 2027-01 a/b"]
  with_server(() => {
    for words in months[..] + others[..] {
      reply = ask("statement{words}")
      expect reply.body.trim() == `{"error":"bad_query"}` and reply.is_closed()
      close("dashboard")
    }
  })
}

test "a shutdown doesn't wait for an idle dashboard" {
  with_server(() => {
    _ = ask("status")
    since = checkpoint()
    send_sigterm()
    expect since.exit_codes() == [0] and checkpoint().at - since.at < 1000
  })
}
