// Why the totals of what a split gathers are also those of what it sends out.

part of outgoing

// Whether two lists of records have the same number of details, and the same sum of each amount.
pub spec fn carry_the_same(layout: Layout, these: [Kind], those: [Kind]) -> Bool {
  detail_count(these) == detail_count(those)
    and every name in layout.amount_names { amount_sum(these, name) == amount_sum(those, name) }
}

// A trailer adds nothing to the totals, so a writer can't change them.
pub proof fn trailers_carry_nothing<Record: Exact>(
  layout: Layout,
  records: [Record],
  classify: fn(Record) -> Kind,
) {
  claim carry_the_same(
    layout,
    records.map(classify),
    without_trailers(records, classify).map(classify),
  )

  if records.size > 0 {
    trailers_carry_nothing(layout, records[..records.size - 1], classify)
  }
}
