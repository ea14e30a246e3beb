# Notes

## Open questions about the spec
1. Should an envelope's wrong total also hold a unit that has an amount which only that envelope adds up? If files only count their batches and are the units, `R,1` `F,7,900.00` `B,1,1.00` `E,7,1` `Z,1,1,101.00` goes out ending `Z,1,1,901.00`, with nothing held. The ticket's rule is about envelopes' headers, and a unit with no reason to be held passes (rule 17), so for now it passes, and README.md gives the limit.

## Rules that must always hold
1. A group is accepted only if every count and sum in its trailer is exactly what its records add up to. Nothing is rounded, and nothing overflows.
2. A group whose header or trailer is missing is never accepted.
3. A sound group is accepted, whatever damage comes before or after it.
4. Damage inside a group is reported to every group around it, and to the stream.
5. No record goes missing: each one that isn't filler is in a group or is named by a discrepancy.
6. What the package writes, it would accept, and it has each record that the writer was given, once and in order.
7. An empty list of accepted or rejected groups never comes from a name that the layout lacks.
8. For a level that the layout has, those lists are just the report's groups of that level and verdict, once each.
9. Once a Writer has failed, every later call fails with the same error.
10. A split passes no rejected unit, and no key twice, in one call or across calls that are given the earlier keys.
11. What a split sends out, if anything, checks clean.
12. A split's passed and held totals add up to exactly what was received, in details and in each sum.
13. No envelope goes out with more units directly in it than the split's limit.
14. When a split with a limit succeeds, the same units pass as without one, in the same order and with the same keys.
15. A split passes no unit with a doubtful number.
16. A split passes no unit from an envelope that has lost its trailer, or whose header has an amount whose nearest total is misstated or omitted.
17. A unit with no reason to be held passes.

## Other rules
The owner has decided these:
- `accepted` and `rejected` fail for a level that the layout lacks, with a message that gives the name. Names match whole, and case matters. The layout alone decides, whatever the stream held.
- A gap or a repeat in sequence numbers is charged to the enclosing group, or to the stream. The spec's rule on siblings has no exception, so a batch that's sent twice is accepted twice. A split holds the repeat, and changes no verdict.
- Damage that's reported to an enclosing group rejects it, even if that group's own trailer agrees with its records.
- A sound group is accepted inside a rejected one, even if the outer header or trailer is lost.
- An empty stream isn't clean.
- An amount that no group around its record adds up is no discrepancy, so long as some level has a control for its name. The format states no total for it, so the sender did nothing wrong.
- Only units have keys, so nothing recognizes a resent envelope. An amount in its header goes out again whenever a unit under that copy passes.
- A split fails if an envelope whose header carries an amount would have to be cut, since each part would send that amount again. Amounts that come to zero are no obstacle.

The rest:
- A header ends any open group of its own level or further in, and a trailer ends any further in. Those are rejected for their missing trailers.
- A record that needs a group which isn't open starts one, and that group is rejected for its missing header.
- An unreadable record is charged to the innermost open group, or else to the stream. It counts as a record, but not as a detail.
- A group's totals come from its records, and never from the trailers of the groups inside it.
- A group that has lost its header or trailer is measured as if it had both, so the loss isn't also reported as its wrong count.
- A hash total keeps its sum's sign and decimal places.
- A trailer has to state every control of its level. A figure that's stated twice has to be right both times.
- A level, figure or amount whose name isn't in the layout is a discrepancy.
- A sequence number is compared with the last one that a sibling's header had, right or wrong, or on a `:unique` level with all of theirs. Siblings of different parents are never compared.
- The writer keeps a trailer that it's given if it's correct, and fails if it isn't. It never renumbers a header.
- The writer puts a trailer just before the next header or outer trailer, so filler that comes first ends up inside the group.
- In a split, an envelope's trailer that lacks a number which it has to repeat is a number mismatch, as in a check, so it makes a bad envelope.
- A header's amount is judged by its name, so two that cancel still need their total. Only the totals of that name count, and one that's stated twice has to be right both times.
- Each stray is listed on its own, even beside another. A header or trailer of a level that the layout lacks is a stray if it's outside every unit.
- A split's sums include the amounts that only a hash total adds up, with all their digits. An amount that no control adds up is in neither sum.
- A split only asks for the key of a unit that isn't rejected, and has no bad envelope or doubtful number.
- A level that the layout lacks is reported before a bad limit, and a limit below 1 before one on the outermost level. None of those depends on the records.
- A header may go out in several parts if its amounts of each name add up to zero. One that only a hash total adds up counts too. Each header is judged alone, so two envelopes' amounts don't cancel.
- Each part's header is made from the envelope's header as received, and a failure to renumber it names that envelope.
