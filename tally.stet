// Running counts and sums. A stream has one Tally, and a group's totals are the difference between
// two copies of it, so a record is added once however deeply it's nested.

import ./amount { Amount }
import ./kind { Kind }
import ./layout { Layout, Measure }

pub type Tally {
  pub readonly records: Int,
  details: Int,
  // One for each of the layout's levels.
  headers: List<Int>,
  // One for each of the layout's amount names.
  sums: List<Amount>,
}

pub fn Tally.new(layout: Layout) -> Tally {
  Tally {
    records: 0,
    details: 0,
    headers: List.filled(layout.levels.size, 0),
    sums: List.filled(layout.amount_names.size, Amount.zero()),
  }
}

pub fn Tally.add(edit self, layout: Layout, kind: Kind) {
  if kind is not :filler { @records += 1 }
  if kind is :detail(_) { @details += 1 }
  if kind is :header(header) and layout.depth_of(header.level) is some(depth) {
    @headers[depth] += 1
  }

  for amount in kind.amounts() {
    if layout.amount_names.find(amount.name) is some(index) {
      @sums[index] = @sums[index].add(amount.value)
    }
  }
}

// Measures a group, given the tally from before it began. Its trailer mustn't have been added yet.
// The result is what a complete group would state, so that a lost header or trailer isn't also
// reported as a wrong count.
pub fn Tally.measure(
  self,
  layout: Layout,
  before: Tally,
  has_header: Bool,
  measure: Measure,
) -> Amount {
  inner_records = @records - before.records - Int(has_header)
  match measure {
    :details => Amount.of_int(@details - before.details)
    :records => Amount.of_int(inner_records + 2)
    :inner_records => Amount.of_int(inner_records)
    :blocks(size) => Amount.of_int((inner_records + 2).ceil_div(size))
    :groups(level) => {
      depth = layout.depth_of(level) else panic("a layout only counts its own levels")
      Amount.of_int(@headers[depth] - before.headers[depth])
    }
    :sum(name) => @sum_since(layout, before, name)
    :hash(name, digits) => @sum_since(layout, before, name).low_digits(digits)
  }
}

fn Tally.sum_since(self, layout: Layout, before: Tally, name: Text) -> Amount {
  index = layout.amount_names.find(name) else panic("a layout lists each amount that it adds up")
  @sums[index].sub(before.sums[index])
}
