# Notes

## Rules that must always hold
README.md defines a sound group, a unit, an envelope and the reasons to hold a unit.

1. A group is accepted if it's sound, and only then, whatever damage comes before, after or around it. So it needs its header and its trailer, and every count and sum in that trailer has to be exactly what its records add up to. Nothing is rounded, and nothing overflows.
2. Damage inside a group is reported to the stream and to every group around it. That rejects them, even if their own trailers agree with their records.
3. No record goes missing: each one that isn't filler is in a group or is named by a discrepancy.
4. A level's accepted and rejected lists are just the report's groups of that level and verdict, once each. An empty list never comes from a name that the layout lacks.
5. Whatever the package writes, or a split sends out, checks clean.
6. A writer's output has each record that it was given, once and in order.
7. Once a Writer's call has failed, every later call fails with the same error. The exception is `finish`, which takes the writer: a variable that's used afterward holds a copy from before that call, even if it failed.
8. A split passes a unit if it has no reason to be held, and only then. So it passes none that's rejected, is in a bad envelope or has a doubtful number, and it passes no key twice, in one call or across calls that are given the earlier keys.
9. A split's passed and held totals add up to exactly what was received, in details and in each sum.
10. When a split with a limit succeeds, no envelope goes out with more units directly in it than the limit. The same units pass as without one, in the same order and with the same keys.

## Other rules
Checking:
- A header ends any open group of its own level or further in, and a trailer ends any further in. Those are rejected for their missing trailers.
- A record that needs a group which isn't open starts one, and that group is rejected for its missing header.
- An unreadable record, or a header or trailer of a level that the layout lacks, is a discrepancy of the innermost open group, or else of the stream. It counts as a record, but not as a detail.
- A group's totals never come from the trailers of the groups inside it. One that has lost its header or trailer is measured as if it had both, so the loss isn't also reported as its own wrong count.
- A hash total keeps its sum's sign and decimal places.
- A figure that a trailer states twice has to be right both times, in a split too.
- A sequence number is compared with the last one that a sibling's header had, right or wrong, or on a `:unique` level with all of theirs.

Writing:
- The writer keeps a trailer that it's given if it's correct, and fails if it isn't. It never renumbers a header.
- The writer puts a trailer just before the next header or outer trailer, so filler that comes first ends up inside the group.

Splitting:
- An envelope's trailer that lacks a number which it has to repeat is a number mismatch, so it makes a bad envelope.
- Two amounts in an envelope's header that cancel still need their nearest total to be right.
- Each stray is listed on its own, even beside another.
- The passed and held sums have all the digits of an amount that only a hash total adds up.
- A split only asks for the key of a unit that isn't rejected, and has no bad envelope or doubtful number.
- A level that the layout lacks is reported before a bad limit, and a limit below 1 before one on the outermost level. None of those depends on the records.
- Each part's header is made from the envelope's header as received, and a failure to renumber it names that envelope.
