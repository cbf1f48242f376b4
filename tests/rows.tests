// Small events for tests to generate, with so few labels and odds that they often coincide.

import sampled { Event, Odds, Quantity }

pub type Label = a | b | c
pub type OneIn = Int where 1 <= it <= 3
pub data Row { labels: List<Label>, value: i8, one_in: OneIn }

pub fn names(labels: [Label]) -> List<Text> { labels.map(label => "{label}") }

// An event that has the row's odds as its own.
pub fn thinned_event(row: Row) -> Event {
  Event { labels: names(row.labels), value: :whole(row.value), own_odds: Odds.one_in(row.one_in) }
}

pub fn all_quantities() -> List<Quantity> {
  Label.all.flat_map(label => [Quantity.count(label.name), Quantity.sum(label.name)])
}
