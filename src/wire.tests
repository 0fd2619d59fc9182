import codec
import keys { FakeKeys }
import ./routers { datagram, sample, shared_key }

with Keys, keys.KeyChecks = FakeKeys.with_keys([("SAMPLE_KEY", shared_key)])

test "a datagram made by Python's struct and hmac is read" {
  body = "50524d3100000001000000020000000000000003000000000000000400000000000000050000000000000006"
  signature = "cd3c58b4fb2342bef3294565954547fbc00f88e1fea3b1e42f4565fd2f77f9a8"
  bytes = codec.from_hex(body + signature) else panic("that's hex")
  expect open(load_key(), bytes).sample == sample(2, 3, 4, 5, 6)
}

test "every sample reads back" (sent: Sample) {
  expect open(load_key(), datagram(sent)).sample == sent
}

test "a datagram with any byte changed is rejected" {
  var bytes = datagram(sample(2, 3, 4, 5, 6))
  at = each(0..76)
  bytes[at] ^= 1
  expected: Rejection = if at < 4 { :malformed } else { :bad_signature }
  expect open(load_key(), bytes) fails Rejection(reason) and reason == expected
}

test "a datagram that's short, long or signed with another key is rejected" {
  bytes = datagram(sample(2, 3, 4, 5, 6))
  expect open(load_key(), bytes[..each(0..76)]) fails Rejection(:malformed)
  expect open(load_key(), bytes + [0]) fails Rejection(:malformed)

  forged = datagram(sample(2, 3, 4, 5, 6), key: "a key that isn't the operator's")
  expect open(load_key(), forged) fails Rejection(:bad_signature)
}
