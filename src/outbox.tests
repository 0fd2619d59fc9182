data OutboxV1 is Bytes { entries: List<EntryV1>, next_number: Int }

const began = BreachChange { peer: "acme", is_breach: true }
const ended = BreachChange { peer: "acme", is_breach: false }

test "a change of flag that an earlier build saved keeps its number" {
  entry = EntryV1 { number: 4, changes: [began], samples: [] }
  saved = bytes.encode(OutboxV1 { entries: [entry], next_number: 5 })
  var outbox = bytes.try_decode<Outbox>(saved) else panic("it can't be read")
  outbox.add(:activity(Activity { changes: [ended] }))
  expect outbox.entries == [
    Entry { number: 4, news: :activity(Activity { changes: [began] }) },
    Entry { number: 5, news: :activity(Activity { changes: [ended] }) },
  ]
}
