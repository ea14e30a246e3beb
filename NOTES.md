# Notes

## Open questions about the spec
- **Who is to blame for a gap or a repeat in sequence numbers?** The enclosing group, or the stream for the outermost level. Blaming the later group would let one garbled number reject a sound sibling, which the spec forbids. So a batch that is sent twice is accepted twice, and a caller that pays every accepted batch pays it twice. The report doesn't name every repeat, so README.md tells callers to keep track themselves. The alternative is to reject a group whose number an accepted sibling already has, which needs an exception in the spec.
- **Does damage that's "reported to" an enclosing group reject it?** Yes, even if that group's own trailer agrees with its records.
- **Is a sound group accepted inside a rejected one?** Yes, even if the outer header or trailer is lost, since either loss can be caused by damage in a sibling.
- **Is an empty stream clean?** No. A transfer that delivered nothing shouldn't pass for a good one.
- **What if a report is asked for a level that the layout lacks?** `accepted` and `rejected` return nothing, so a misspelled `rejected("bacth")` looks like good news. The alternative is to fail.
- **Is an amount wrong if no group around its record adds it up?** No, as long as some level has a control for its name. So an amount in a file's header goes unchecked if only batches sum it. The alternative is a discrepancy.

## Rules that must always hold
1. A group is accepted only if every count and sum in its trailer is exactly what its records add up to. Nothing is rounded, and nothing overflows.
2. A group whose header or trailer is missing is never accepted.
3. A sound group is accepted, whatever damage comes before or after it.
4. Damage inside a group is reported to every group around it, and to the stream.
5. No record goes missing: each one that isn't filler is in a group or is named by a discrepancy.
6. What the package writes, it would accept, and it has each record that the writer was given, once and in order.

## Other rules
- A header ends any open group of its own level or further in, and a trailer ends any further in. Those are rejected for their missing trailers.
- A record that needs a group which isn't open starts one, and that group is rejected for its missing header.
- An unreadable record is charged to the innermost open group, or else to the stream. It counts as a record, but not as a detail.
- A group's totals come from its records, and never from the trailers of the groups inside it.
- A group that has lost its header or trailer is measured as if it had both, so the loss isn't also reported as its wrong count.
- A hash total keeps its sum's sign and decimal places.
- A trailer has to state every control of its level. A figure that's stated twice has to be right both times.
- A level, figure or amount whose name isn't in the layout is a discrepancy.
- A sequence number is compared with the last one that a sibling's header had, right or wrong, or on a `:unique` level with all of theirs. Siblings of different parents are never compared.
- The writer keeps a trailer that it's given if it's correct, and fails if it isn't. It never renumbers a header.
- The writer puts a trailer just before the next header or outer trailer, so filler that comes first ends up inside the group.
