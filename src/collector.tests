import server/scenarios { checkpoint, start_command, udp_connect_to, wait, write_bytes }
import ./routers { datagram, sample, shared_key }

with scenarios

// It's as if the queue were full whenever a sample with an odd sequence number arrived.
fn receive_evens() -> u8 {
  {
    receive(net.listen_udp("127.0.0.1", 9000), wire.load_key(), signed => {
      sequence = signed.sample.reading.sequence
      if sequence % 2 == 0 { Log.line("queued {sequence}") }
      sequence % 2 == 0
    })
  } catch _ {
    return 1
  }

  0
}

test "a full queue is logged once, and later samples still get in" {
  scenarios.run(receive_evens, autostart: false, settings: ["SAMPLE_KEY={shared_key}"], () => {
    _ = start_command("")
    wait(1s)
    since = checkpoint()
    udp_connect_to("router", 9000)
    for sequence in 1..=4 {
      _ = write_bytes("router", datagram(sample(1, 1, u64(sequence), 0, 0)), 100ms)
    }

    expect since.log_lines() == ["warn: dropped a sample reason=overloaded", "queued 2", "queued 4"]
  })
}
