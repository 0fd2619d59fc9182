// The key that samples are signed with.
import server/scenarios { checkpoint, run_command }
import ../main {
  acme_alone, arguments, ask, expect_start_refused, send_bytes, totals, two_peers, with_machine,
  with_server,
}
import ../routers { datagram, sample, shared_key }

with scenarios

test "a missing or short key stops the start" {
  with_machine(key: each("", "short"), () => expect_start_refused(two_peers(), "SAMPLE_KEY"))
}

test "a key that's given in hex is the bytes that it encodes, and not its text" {
  text = "hex:000102030405060708090a0b0c0d0e0f"
  encoded = List.filled_by(16, at => u8(at))
  with_server(acme_alone, key: text, () => {
    since = checkpoint()
    send_bytes(datagram(sample(7, 1, 0, 0, 0), encoded))
    send_bytes(datagram(sample(7, 1, 1, 3_000, 1_000), encoded))
    send_bytes(datagram(sample(7, 1, 2, 6_000, 2_000), text))
    expect totals("acme") == "3000/1000" and since.was_logged("reason=bad_signature")
  })
}

// Everything that's expected here is the same for each key, so none of it can give one away.
test "no reply or line in the log depends on the key" {
  key = each(
    "just sixteen, ok",
    shared_key,
    "a longer secret, which has nothing in common with the other",
  )
  with_server(key: key, () => {
    since = checkpoint()
    send_bytes(datagram(sample(1, 1, 0, 0, 0), key))
    send_bytes(datagram(sample(1, 1, 1, 5, 6), key: "not the operator's key"))
    send_bytes("hello")
    expect ask("status bolt").body.trim()
      == `{"hour":"2027-03-01T09:00:00.000Z","peers":[`
        + `{"name":"bolt","limit":1.50,"in_bytes":"0","out_bytes":"0","ratio":null,`
        + `"hours_over_limit":0,"breach":false,`
        + `"interfaces":[{"router":1,"index":2,"last_heard":null}]}]}`
    expect ask("status nobody").body.trim() == `{"error":"unknown_peer"}`
    expect ask("hello").body.trim() == `{"error":"bad_query"}`
    expect since.log_lines() == [
      `info: first sample peer="acme" router=1 index=1 epoch=1`,
      `warn: dropped a sample reason=bad_signature from="127.0.0.1:40001"`,
      `warn: dropped a sample reason=malformed from="127.0.0.1:40001"`,
    ]
  })
}

test "the refusal of a short key doesn't depend on it" {
  with_machine(key: each("short", "fifteen-letters"), () => {
    result = run_command(arguments)
    expect result.stdout == "" and result.stderr == "error: SAMPLE_KEY: it's under 16 bytes\n"
  })
}
