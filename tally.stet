// Running counts and sums. A stream has one Tally, and a group's totals are the difference between
// two copies of it, so a record is added once however deeply it's nested.

import ./amount { Amount }
import ./kind { Figure, Kind }
import ./layout { Layout, Measure }
import ./meaning { amount_sum, correct_total, detail_count, header_count, record_count, sum_named }

pub type Tally {
  pub readonly records: Int,
  details: Int,
  // One for each of the layout's levels.
  headers: List<Int>,
  // One for each of the layout's amount names.
  sums: List<Amount>,
  pub readonly added: ProofOnly<List<Kind>>,
}

// Whether each count and sum is that of the records which were added.
pub spec fn Tally.is_right(self, layout: Layout) -> Bool {
  @records == record_count(@added)
    and @details == detail_count(@added)
    and @headers.size == layout.levels.size
    and @sums.size == layout.amount_names.size
    and (every depth, level in layout.levels {
      @headers[depth] == header_count(@added, level.name)
    })
    and (every index, name in layout.amount_names {
      @sums[index].value() == amount_sum(@added, name)
    })
}

pub fn Tally.new(layout: Layout) -> Tally {
  claim result.added.size == 0 and result.is_right(layout)

  Tally {
    records: 0,
    details: 0,
    headers: List.filled(layout.levels.size, 0),
    sums: List.filled(layout.amount_names.size, Amount.zero()),
    added: proof_only([]),
  }
}

pub fn Tally.add(edit self, layout: Layout, kind: Kind) {
  claim @added == old @added + [kind]
  claim if (old self).is_right(layout) { @is_right(layout) }

  @added = proof_only(@added + [kind])
  if kind is not :filler { @records += 1 }
  if kind is :detail(_) { @details += 1 }
  if kind is :header(header) and layout.depth_of(header.level) is some(depth) {
    @headers[depth] += 1
  }

  amounts = kind.amounts()
  for at, amount in amounts {
    invariant @sums.size == old @sums.size
    invariant if @sums.size == layout.amount_names.size {
      every index, name in layout.amount_names {
        @sums[index].value() == (old @sums)[index].value() + sum_named(amounts[..at], name)
      }
    }

    if layout.amount_names.find(amount.name) is some(index) {
      @sums[index] = @sums[index].add(amount.value)
    }
  }
}

pub data Totals {
  details: Int,
  // One for each amount that a control adds up, under the amount's name.
  sums: List<Figure>,
}

pub fn Totals.sum(self, amount_name: Str) -> Amount? {
  @sums.first_where(sum => sum.name == amount_name)?.value
}

// For claims: whether these are the totals of just these records.
pub spec fn Totals.are_of(self, layout: Layout, kinds: [Kind]) -> Bool {
  @details == detail_count(kinds)
    and @sums.size == layout.amount_names.size
    and every index, name in layout.amount_names {
      @sums[index].name == name and @sums[index].value.value() == amount_sum(kinds, name)
    }
}

// For claims: whether these and the other totals together are those of just these records.
pub spec fn Totals.add_up_to(self, other: Totals, layout: Layout, kinds: [Kind]) -> Bool {
  @details + other.details == detail_count(kinds)
    and @sums.size == other.sums.size == layout.amount_names.size
    and every index, name in layout.amount_names {
      @sums[index].name == other.sums[index].name == name
        and @sums[index].value.value() + other.sums[index].value.value() == amount_sum(kinds, name)
    }
}

// Returns the totals of all the records that were added.
pub fn Tally.totals(self, layout: Layout) -> Totals {
  claim if @is_right(layout) { result.are_of(layout, @added) }

  sums = List.filled_by(@sums.size, index => Figure(layout.amount_names[index], @sums[index]))
  Totals { details: @details, sums }
}

// Measures a group, given the tally from before it began. Its trailer mustn't have been added yet.
// The result is what a complete group would state, so that a lost header or trailer isn't also
// reported as a wrong count.
pub fn Tally.measure(
  self,
  layout: Layout,
  before: Tally,
  has_header: Bool,
  measure: Measure,
) -> Amount {
  claim if has_header
      and @is_right(layout)
      and before.is_right(layout)
      and before.added.is_prefix_of(@added) {
    result.value() == correct_total(@added[before.added.size..], measure)
  }

  inner_records = @records - before.records - Int(has_header)
  match measure {
    :details => Amount.of_int(@details - before.details)
    :records => Amount.of_int(inner_records + 2)
    :inner_records => Amount.of_int(inner_records)
    :blocks(size) => Amount.of_int((inner_records + 2).ceil_div(size))
    :groups(level) => {
      depth = layout.depth_of(level) else panic("a layout only counts its own levels")
      Amount.of_int(@headers[depth] - before.headers[depth])
    }
    :sum(name) => @sum_since(layout, before, name)
    :hash(name, digits) => @sum_since(layout, before, name).low_digits(digits)
  }
}

fn Tally.sum_since(self, layout: Layout, before: Tally, name: Text) -> Amount {
  index = layout.amount_names.find(name) else panic("a layout lists each amount that it adds up")
  @sums[index].sub(before.sums[index])
}
