// Helpers that play a router's part. They follow README.md, and share no code with src/wire.stet.
import sha256
import ./counters { Reading }
import ./monitor { Sample }
import ./roster { Interface }

pub const shared_key = "0123456789abcdef0123456789abcdef"

// A sample from router 1.
pub fn sample(index: u32, epoch: u64, sequence: u64, inbound: u64, outbound: u64) -> Sample {
  Sample {
    interface: Interface { router: 1, index },
    reading: Reading { epoch, sequence, inbound, outbound },
  }
}

pub fn datagram(contents: Sample, key: [u8] = shared_key) -> List<u8> {
  var bytes = copy "PRM1".bytes
  bytes.put_be32(contents.interface.router)
  bytes.put_be32(contents.interface.index)
  bytes.put_be64(contents.reading.epoch)
  bytes.put_be64(contents.reading.sequence)
  bytes.put_be64(contents.reading.inbound)
  bytes.put_be64(contents.reading.outbound)
  signature = sha256.hmac_bytes(key, bytes)
  bytes.extend(signature)
  bytes
}
