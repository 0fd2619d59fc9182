// These tests run the real main on a simulated network, disk and clock.
import server/scenarios {
  Reply, checkpoint, run_command, send_sigterm, start, write_bytes, write_file,
}

with scenarios

const two_peers = """
  \{"peers": [
    \{"name": "acme", "limit": 2, "interfaces": [\{"router": 1, "index": 1}]},
    \{"name": "bolt", "limit": 1.5, "interfaces": [\{"router": 1, "index": 2}]}
  ]}
  """

fn with_server(scene: fn()) {
  scenarios.run(
    main,
    settings: ["--peers", "peers.json", "--status", "127.0.0.1:8090", "--data", "data"],
    files: [("peers.json", two_peers)],
    scene,
  )
}

fn ask(query: Str) -> Reply { write_bytes("dashboard", "{query}\n", 5s) }

test "the dashboard can ask for every peer, or for one" {
  with_server(() => {
    expect ask("status").int_at("peers.size") == 2

    bolt = ask("status bolt")
    expect bolt.int_at("peers.size") == 1
    expect bolt.text_at("peers.0.name") == "bolt" and bolt.json_at("peers.0.limit") == "1.50"
    expect ask("status nobody").text_at("error") == "unknown_peer"
  })
}

test "a line that isn't a query closes the connection" {
  with_server(() => {
    reply = ask(each("hello\nstatus", "status acme bolt", "x".repeat(300)))
    expect reply.bytes() == "\{\"error\":\"bad_query\"}\n"
    expect reply.is_closed()
  })
}

test "a roster that gives an interface to two peers stops the start" {
  files: List<(Str, [u8])> = [("peers.json", two_peers.replace(`"index": 2`, `"index": 1`))]
  scenarios.run(main, autostart: false, files: files, () => {
    result = run_command("--peers peers.json --status 127.0.0.1:8090 --data data")
    expect result.exit_code == 2
    expect result.stderr.contains("interface 1 of router 1 is listed twice")
  })
}

test "a shutdown doesn't wait for an idle dashboard" {
  with_server(() => {
    _ = ask("status")
    since = checkpoint()
    send_sigterm()
    expect since.exit_codes() == [0] and checkpoint().at - since.at < 1000
  })
}

test "a restart takes up a changed roster" {
  with_server(() => {
    write_file("peers.json", two_peers.replace("bolt", "crux"))
    start([])
    expect ask("status bolt").text_at("error") == "unknown_peer"
    expect ask("status crux").text_at("peers.0.in_bytes") == "0"
  })
}
