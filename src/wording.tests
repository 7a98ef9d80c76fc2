import ./notices { Kind }

// What an owner can do that refuses mail which got through before, and what they have to be told.
const costs: List<(Text, Text)> = [
  ("forget", "will refuse a forgotten sender, unless that sender is pinned"),
  ("forget", "closes only once some sender that it still knows has used the new address"),
  ("retire", "out everyone for good"),
]

test "no notice suggests a step that loses mail without saying so" {
  (kind, count) = (each(Kind.all), each(0, 1, 10))
  domains = List.filled_by(count, i => Domain("d{i}.example"))
  address = "boots@alias.example"
  notice = Notice { id: "1", owner: "ann", kind, address, at: Moment.epoch(), domains }
  letter = text(notice, Domain("boots.example"))
  expect letter.is_ascii() and letter.lines().all(line => line.size <= 78)

  said = letter.lower_ascii().words().list().join(" ")
  for (step, cost) in costs {
    if said.contains(step) { expect said.contains(cost) }
  }
}
