test "contents that have a sound checksum but aren't a tally are refused" (contents: List<u8>) {
  expect Tally.load(envelope.wrap(contents)) fails :not_a_tally
}

test "a forgery that loads doesn't crash a question or a merge" {
  var tally = Tally.new()
  tally.declare_denominator("a")
  tally.declare_longest_odds("a", Odds.one_in(10))

  // This leaves a raise waiting, which the label has seen.
  tally.declare_default_longest_odds(Odds.one_in(5))
  tally.merge(copy tally)
  tally.add(Event { labels: ["a", "b"], value: :whole(7) }, Odds.one_in(10))
  tally.add(Event { labels: ["c"], value: :whole(Int.max_value()) }, Odds.certain())

  var contents = bytes.encode(tally)
  mask = each(u8(1), 32, 127, 255)
  odds = each(Odds.certain(), Odds.one_in(10))
  for at in 0..contents.size {
    contents[at] ^= mask
    saved = envelope.wrap(contents)
    contents[at] ^= mask

    var forged = Tally.load(saved) catch :not_a_tally { continue }
    forged.merge(copy forged, odds)
    for label in forged.labels() {
      _ = "{forged.count(label)} {forged.sum(label)}"
      _ = forged.average(label)
      _ = forged.ratio(:count(label), :count("a")) catch _ { none }
    }

    expect Tally.load(forged.save()) succeeds
  }
}
