// The datagram that a router sends: one sample, and then its signature. README.md has the layout.
import keys { Keys }
import settings
import ./counters { Reading }
import ./monitor { Sample }
import ./roster { Interface }

const magic = "PRM1"
const sample_size = 44
const signature_size = 32
pub const datagram_size = sample_size + signature_size

pub type Rejection = malformed | bad_signature

// A sample whose signature has been verified. Only `open` makes one.
pub type Signed { pub readonly sample: Sample }

// Reads the key that the routers sign with.
pub fn load_key() -> keys.Key {
  key = Keys.get("SAMPLE_KEY") else fail settings.invalid("SAMPLE_KEY", "it isn't set")
  if not keys.has_min_size(key, 16) { fail settings.invalid("SAMPLE_KEY", "it's under 16 bytes") }
  key
}

// A sender's address can be forged, and one false sample could add exabytes, or put an interface's
// epoch beyond its router's. So each is signed. A replay is only a duplicate.
pub fn open(key: keys.Key, datagram: [u8]) -> Signed fails Rejection | keys.CheckError {
  claim if succeeds {
    datagram.size == 76 and keys.verify(key, datagram[..44], datagram[44..]) returned some(_)
  }

  // No datagram can stop the server, and none that's well formed and signed is refused.
  claim never panics
  claim if datagram.size == 76 and datagram.starts_with("PRM1") { keys.verify called }
  claim if keys.verify returned some(_) { succeeds }

  claim if succeeds {
    result.sample.interface.router == big_endian(datagram[4..8])
      and result.sample.interface.index == big_endian(datagram[8..12])
      and result.sample.reading.epoch == big_endian(datagram[12..20])
      and result.sample.reading.sequence == big_endian(datagram[20..28])
      and result.sample.reading.inbound == big_endian(datagram[28..36])
      and result.sample.reading.outbound == big_endian(datagram[36..44])
  }

  if datagram.size != datagram_size or not datagram.starts_with(magic) { fail Rejection.malformed }
  if keys.verify(key, datagram[..sample_size], datagram[sample_size..]) is none {
    fail Rejection.bad_signature
  }

  sample = Sample {
    interface: Interface { router: datagram.load_be32(4), index: datagram.load_be32(8) },
    reading: Reading {
      epoch: datagram.load_be64(12),
      sequence: datagram.load_be64(20),
      inbound: datagram.load_be64(28),
      outbound: datagram.load_be64(36),
    },
  }

  Signed { sample }
}
