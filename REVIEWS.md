# Reviews

## 2027-01-07, at df5782b
**No bug found.** The gaps below are for the owner to decide.

### What was tried
All of it was from projects that import the package.
- 32,000 generated streams of one to four levels, with every measure and numbering, and with records lost, repeated, garbled or resent. Their verdicts, and 96,000 splits with and without a limit, matched a separate model written from the tickets and README.md.
- Streams of 200,000 batches that were all repeats, all rejected, in descending order, among strays or in as many files, and one batch of 2,000,000 details. No call took 2 s. Ten million batches went through a Writer and a Checker in 14 MB.
- Odd amounts (signs, negative zero, 19 places, 5,000 digits, other scripts' digits), the largest and smallest numbers, control characters in a message, and records that hold a float and a Map.
- A split's output given to another split, and each gap that README.md or NOTES.md names.

### Gaps that could hurt a user
Each was seen, and each follows a ticket or is in README.md. The worst come first. The records are written as in TICKET.md, with unchecked files around batches that are consecutive from 1.

1. **A changed amount in a file's header goes out under a trailer that agrees with it.** `F,7,900.00` `B,1,1.00` `E,7,1,101.00` goes out ending `E,7,1,901.00`, with nothing held. Only the report shows the wrong total, and README.md doesn't warn of this. Should a wrong total make a bad envelope when the header carries an amount?
2. **A batch can be paid twice when its file's trailer is lost.** In `F,7` `B,1,1.00` `B,1,10.00` `B,2,20.00`, the last two batches are file 8's, and its header and both files' trailers are lost. The 20.00 passes as 7/2, and again as 8/2 when file 8 is resent. README.md warns of this if "no number shows it", but here the report does have batch 1 out of sequence: only a number in the file's trailer holds units. Likewise, if `F,7` arrives as `F,9` and its trailer is lost, its batches pass as 9/1 and so on, and again when file 7 is resent. Should a caller be able to hold the units of an envelope that has no trailer?
3. **The parts of one call can look like repeats of each other.** With a limit of 2, case 1's file goes out as three files numbered 7, each with a batch 1. A receiver that splits those with the same kind of key passes 3.00, and holds 12.00 as repeats. README.md only warns of numbers that repeat across calls, which a limit also makes likelier: if files are consecutive, those parts are 7, 8 and 9, and the next call's file 8 goes out as 8 again.
4. **A header's amount is sent again with a resent file.** `F,7,100.00` `B,1,1.00`, cut off there, passes 101.00. The whole file, with `B,2,2.00` too, then passes 102.00. So 203.00 goes out for a file of 103.00. The owner has decided this.
5. **An amount that no group around it adds up passes unchecked.** If files only count batches and allow details, `F,7,500.00` `D,900.00` `B,1,1.00` and its trailer pass as a unit of 1,401.00, of which 1.00 was checked. The owner has decided this for a check.
6. **One file can fail the whole call, so that sound files beside it pass nothing.** That happens if it needs parts and its header has an amount, even an account number that only a hash total adds up (the open question in NOTES.md). It also happens if its batches are ascending, and numbered 9223372036854775807 and then 1. Should such a file be held instead?
7. **A Writer works again after `finish` has failed.** With a trailer maker that needs two places, write a detail of 0.001, and `finish` fails. Writing 0.009 then succeeds, and so do two more calls of `finish`, each of which returns the trailers. README.md says to make `finish` the last call, but rule 9 in NOTES.md has no exception, and the compiler doesn't warn.

## 2027-01-07, at 2826398
**No bug found.** This review looked where the one above didn't. It has six more gaps for the owner.

### What was tried
All of it was from projects that import the package.
- A caller's release, with records that are bytes, `Kind`s or hold a NaN, and with a separator that's chosen at run time. Also `check` in a caller's JavaScript and Wasm releases.
- 500,000 random runs of `write`, `end_group` and `finish`, bad records included. Nothing panicked, each failure stuck, and all 112,728 finished outputs checked clean. A Checker agreed with `check` on every run's records.
- Times for `:unique` beside `:consecutive` on damaged files, in optimized and development builds; 50,000 small splits against a million keys (0.3 s); and a level with 300 sums.
- Splits of simplified NACHA and X12 files with a limit, a file inside a batch, a batch inside a batch, and batches that were lost whole, added or misnumbered.
- `Amount.of` at a Decimal's extremes, conversions of the largest and smallest Int at every number of places, malformed signs and points, the edges of `max_digits`, hashes of 0 and 255 digits, and the largest block size and limit.

### Gaps that could hurt a user
Each was seen, and the worst come first. The numbers go on from those above, and the records are written the same way.

8. **If trailers don't repeat the number, one garbled digit pays a batch twice and another never.** With `repeats_sequence: false` on batches, batch 2's header arrives as 3: `F,7` `B,1,1.00` `B,3,20.00` `B,3,300.00` `E,7,3,321.00`. The 20.00 passes as 7/3, and the 300.00 is held as its repeat. When the correct file is resent, the 20.00 passes again as 7/2, and the 300.00 is held again, with a clean report. So 41.00 goes out for a file of 321.00. This follows the ticket, and the first report does have both headers out of sequence. But README.md doesn't warn that a `:repeat` may be a different batch. Should a caller be able to hold a unit whose number is out of sequence and isn't confirmed by its trailer?
9. **A batch that's lost whole, or added, leaves no trace outside the report.** `F,7` `B,1,1.00` `B,3,4.00` `E,7,3,7.00` goes out as batches 1 and 2 under `E,7,2,5.00`. `F,7` `B,1,1.00` `B,2,2.00` `B,9,4.00` `E,7,2,3.00` goes out as batches 1 to 3 under `E,7,3,7.00`, which is 4.00 more than the sender stated. Nothing is held in either, as the ticket says. But README.md's `pass_on`, which callers copy, never looks at `report`. Should the example show that an empty `held` doesn't mean that all was well?
10. **A split's NACHA output isn't padded.** A file of nine records and one line of padding goes out as nine lines, under a trailer that states one block of 10. With a limit, the parts follow each other with no padding, and nothing in the result says where each begins. The ticket leaves that filler out, and README.md says so, but it names NACHA as a use without saying that the caller has to pad each file again.
11. **One sound batch can fail the call, with an error that doesn't say which.** With a trailer maker that needs two places, as README.md's does, `F,7` `B,1,1.00` `B,2,0.001` `E,7,2,1.001` passes nothing. The message is "the trailer of a file can't be written", and the error has no position. The ticket asks for the failure. This is a third way into gap 6.
12. **In a development build, damage around a `:unique` level takes quadratic time.** Check a file of `:unique` batches in which batches 1 to n all come twice. Under `stet run`, that takes 7 s for n = 50,000, 26 s for 100,000 and 102 s for 200,000, where `:consecutive` takes 0.4 s. Strays between the batches do the same, and `stet test` is slow too. It isn't counted as a bug, since `stet build` takes 0.2 s for the largest, and the native, JavaScript and Wasm releases showed no such growth.
13. **A lost batch header is also reported as the file's wrong count.** `F,7` `B,1,1.00` `D,2.00` `T,2,2.00` `E,7,2,3.00` gets "the trailer gives batches as 2, but it's 1", though the sender's 2 is right and the report has two batches. layout.stet says that `:groups` counts headers, but README.md says groups. No verdict changes.
