// Names for the totals that are kept for each label.

pub type Measure = count | sum

pub fn Measure.other(self) -> Measure {
  match self {
    :count => :sum
    :sum => :count
  }
}

// Visits each measure of a numerator's label, over each measure of a denominator's.
pub inline fn each_ratio(visit: fn(Measure, Measure)) {
  for above in Measure.all {
    for below in Measure.all { visit(above, below) }
  }
}

// One of a label's totals, as the numerator or the denominator of a ratio.
pub type Quantity = count(Text) | sum(Text)

pub fn Quantity.label(self) -> Str {
  match self {
    :count(label) | :sum(label) => label
  }
}

pub fn Quantity.measure(self) -> Measure {
  match self {
    :count(_) => :count
    :sum(_) => :sum
  }
}
