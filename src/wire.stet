// The datagram that a router sends: one sample, and then its signature. README.md has the layout.
import keys { Keys }
import settings
import ./counters { Reading }
import ./monitor { Sample }
import ./roster { Interface }

const magic = "PRM1"
const sample_size = 44
const signature_size = 32
pub const datagram_size = sample_size + signature_size

pub type Rejection = malformed | bad_signature

// Reads the key that the routers sign with.
pub fn load_key() -> keys.Key {
  key = Keys.get("SAMPLE_KEY") else fail settings.invalid("SAMPLE_KEY", "it isn't set")
  if not keys.has_min_size(key, 16) { fail settings.invalid("SAMPLE_KEY", "it's under 16 bytes") }
  key
}

// A sender's address can be forged, and one false sample could add exabytes, or put an interface's
// epoch beyond its router's. So each is signed. A replay is only a duplicate.
pub fn open(key: keys.Key, datagram: [u8]) -> Sample fails Rejection | keys.CheckError {
  claim if succeeds {
    datagram.size == 76 and keys.verify(key, datagram[..44], datagram[44..]) returned some(_)
  }

  if datagram.size != datagram_size or not datagram.starts_with(magic) { fail Rejection.malformed }
  if keys.verify(key, datagram[..sample_size], datagram[sample_size..]) is none {
    fail Rejection.bad_signature
  }

  Sample {
    interface: Interface { router: datagram.load_be32(4), index: datagram.load_be32(8) },
    reading: Reading {
      epoch: datagram.load_be64(12),
      sequence: datagram.load_be64(20),
      inbound: datagram.load_be64(28),
      outbound: datagram.load_be64(36),
    },
  }
}
