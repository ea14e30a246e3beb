# Reviews

## 2027-01-07, at df5782b
**No bug found.** The gaps below are for the owner to decide.

### What was tried
All of it was from projects that import the package.
- 32,000 generated streams of one to four levels, with every measure and numbering, and with records lost, repeated, garbled or resent. Their verdicts, and 96,000 splits with and without a limit, matched a separate model written from the tickets and README.md.
- Streams of 200,000 batches that were all repeats, all rejected, in descending order, among strays or in as many files, and one batch of 2,000,000 details. No call took 2 s. Ten million batches went through a Writer and a Checker in 14 MB.
- Odd amounts (signs, negative zero, 19 places, 5,000 digits, other scripts' digits), the largest and smallest numbers, control characters in a message, and records that hold a float and a Map.
- A split's output given to another split, and each gap that README.md or NOTES.md names.

### Gaps that could hurt a user
Each was seen, and each follows a ticket or is in README.md. The worst come first. The records are written as in TICKET.md, with unchecked files around batches that are consecutive from 1.

1. **A changed amount in a file's header goes out under a trailer that agrees with it.** `F,7,900.00` `B,1,1.00` `E,7,1,101.00` goes out ending `E,7,1,901.00`, with nothing held. Only the report shows the wrong total, and README.md doesn't warn of this. Should a wrong total make a bad envelope when the header carries an amount?
2. **A batch can be paid twice when its file's trailer is lost.** In `F,7` `B,1,1.00` `B,1,10.00` `B,2,20.00`, the last two batches are file 8's, and its header and both files' trailers are lost. The 20.00 passes as 7/2, and again as 8/2 when file 8 is resent. README.md warns of this if "no number shows it", but here the report does have batch 1 out of sequence: only a number in the file's trailer holds units. Likewise, if `F,7` arrives as `F,9` and its trailer is lost, its batches pass as 9/1 and so on, and again when file 7 is resent. Should a caller be able to hold the units of an envelope that has no trailer?
3. **The parts of one call can look like repeats of each other.** With a limit of 2, case 1's file goes out as three files numbered 7, each with a batch 1. A receiver that splits those with the same kind of key passes 3.00, and holds 12.00 as repeats. README.md only warns of numbers that repeat across calls, which a limit also makes likelier: if files are consecutive, those parts are 7, 8 and 9, and the next call's file 8 goes out as 8 again.
4. **A header's amount is sent again with a resent file.** `F,7,100.00` `B,1,1.00`, cut off there, passes 101.00. The whole file, with `B,2,2.00` too, then passes 102.00. So 203.00 goes out for a file of 103.00. The owner has decided this.
5. **An amount that no group around it adds up passes unchecked.** If files only count batches and allow details, `F,7,500.00` `D,900.00` `B,1,1.00` and its trailer pass as a unit of 1,401.00, of which 1.00 was checked. The owner has decided this for a check.
6. **One file can fail the whole call, so that sound files beside it pass nothing.** That happens if it needs parts and its header has an amount, even an account number that only a hash total adds up (the open question in NOTES.md). It also happens if its batches are ascending, and numbered 9223372036854775807 and then 1. Should such a file be held instead?
7. **A Writer works again after `finish` has failed.** With a trailer maker that needs two places, write a detail of 0.001, and `finish` fails. Writing 0.009 then succeeds, and so do two more calls of `finish`, each of which returns the trailers. README.md says to make `finish` the last call, but rule 9 in NOTES.md has no exception, and the compiler doesn't warn.
