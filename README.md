# envelopes
This is a Stet package for files in which a header opens each group of records, and a trailer states its counts and totals, such as NACHA payments or X12 interchanges. Its main job is to check such a file: it recomputes the totals exactly, and tells you which groups to accept and what's wrong with the rest. It can also write correct trailers for outgoing data, and split a damaged or resent file so that each good group is passed on once.

Add it to your project with `stet add DIR acme/envelopes`, where DIR is this folder, and acme is a scope of your choice.

## Checking
You give `check` a *layout*, which lists the levels of groups and what their trailers have to state, and a *classifier*, which says what each record is. Records can be of any type. In this example, `H,1` opens batch 1, `D,5` is a detail with an amount of 5, and `T,1,5` ends the batch with its total.

```stet
import acme/envelopes { Amount, Control, Figure, Header, Kind, Layout, Level, Trailer }

fn batch_layout() -> Layout {
  total = Control("total", :sum("amount"))
  Layout([Level { name: "batch", controls: [total], numbering: :consecutive }])
}

fn classify(line: Text) -> Kind { parse(line) else :unreadable(line) }

fn parse(line: Str) -> Kind? {
  match line.split(',').list() {
    ["H", number] => :header(Header { level: "batch", sequence: try number.to_int() })
    ["D", amount] => :detail([Figure("amount", try Amount.read(amount))])
    ["T", number, total] => :trailer(Trailer {
      level: "batch",
      sequence: try number.to_int(),
      figures: [Figure("total", try Amount.read(total))],
    })
    else => none
  }
}

fn main() {
  lines: List<Text> = ["H,1", "D,5", "T,1,5", "H,2", "D,6", "H,3", "D,7", "T,3,7"]
  report = envelopes.check(batch_layout(), lines, classify)
  for discrepancy in report.discrepancies { Console.print("{discrepancy}") }
  for batch in report.accepted("batch") {
    Console.print("accepted {lines[batch.start..batch.end].join(" ")}")
  }
}
```

Save that as src/main.stet, and run `stet run src/main.stet`. Batch 2 has lost its trailer, so it prints this:

```text
record 6, in the batch from record 4: the trailer is missing
accepted H,1 D,5 T,1,5
accepted H,3 D,7 T,3,7
```

A group is accepted if it has its header and trailer, and no discrepancy at any depth. A rejected group doesn't affect its siblings, but it rejects every group around it. `report.is_clean()` says that the whole stream has no discrepancy. An empty stream isn't clean.

`report.accepted(level)` and `report.rejected(level)` list a level's groups. If the layout has no level of that name, they fail with an `UnknownLevel` whose message gives it, so a misspelling can't pass for good news. Names match whole, and case matters. The layout alone decides: a level that it has, with no group of that verdict, gives an empty list.

**A batch that's sent twice is accepted twice,** since a gap or a repeat in sequence numbers is charged to the enclosing group, or to the stream at the outermost level. So use `split`, which is described below, to choose the batches to act on. If their numbers start again in each file, put a field of the file's header in the key too.

Don't rely on `:out_of_sequence` to find the repeats. Unless the level is `:unique`, it names only the header where the order breaks, so in 2, 3, 2, 3 it misses the second 3. And it never compares the batches of two files, so it may say nothing when a transfer is cut off and starts again.

**An amount that no group around its record adds up goes unchecked, even in a clean stream.** If only batches sum "amount", then one in a file's header, or in a detail that stands directly in the file, is in no total, and could be changed without a discrepancy. An amount's name is only reported if no level at all has a control for it.

## Describing a format
A layout lists its levels from the outermost in. Each level has a name, and a `Control` for each figure that its trailer has to state. demo/main.stet has batches inside a file, and tests/formats.tests describes X12 and NACHA.

| A control's measure | What the trailer has to state |
|-|-|
| `:details` | The number of detail records, at any depth |
| `:records`, `:inner_records` | The number of records, with or without the group's own header and trailer |
| `:blocks(10)` | The number of blocks of 10 that `:records` would fill |
| `:groups("batch")` | The number of headers of an inner level. A group that has lost its header isn't counted |
| `:sum("debit")` | The sum of the amounts with that name. To count some kind of record, give each an amount of 1 |
| `:hash("account", 10)` | That sum's last 10 digits before the point |

| A level's option | What it says |
|-|-|
| `numbering` | Siblings' numbers are `:unchecked` (the default), `:unique`, `:ascending`, `:consecutive` or `:consecutive_from(1)` |
| `repeats_sequence: false` | A trailer needn't repeat its header's number |
| `allows_details: true` | Details may stand directly in this level, and not just in the innermost |

Classify padding and comments as `:filler`, which is never counted. No level can be skipped, so a format with an optional level needs a layout for each form.

An `Amount` has up to 18 decimal places, never overflows and is never rounded. Make one with `Amount.read("12.50")`, `Amount.read_units("0001250", 2)`, `Amount.of_int(3)` or `Amount.of(price)` for a Decimal. `to_fixed(2)` and `to_units(2)` convert back, and return none if they'd have to round.

Reading one has a limit of 5,000 digits by default, and returns none for more. `read` counts the digits before the point, and `read_units` counts them all, leading zeros included. To lower the limit, pass `max_digits`, as in `Amount.read(field, max_digits: 20)` or `Amount.read_units(field, 2, max_digits: 20)`, and leave room for a trailer's totals. That's worth doing for files from others, since one long amount makes the later groups cost more memory. After a single amount of 5,000 digits, checking 200,000 small batches as a list took 492 MB instead of 97 MB.

## Writing trailers
`add_trailers` returns your records with a correct trailer at the end of each group. It needs a *trailer maker*, which turns a group's totals into a record, or returns none if they don't fit the format. To try it, put this in place of the first example's `main`.

```stet
fn make_trailer(_header: Text, trailer: Trailer) -> Text? {
  "T,{try trailer.sequence},{try trailer.figure("total")?.to_fixed(2)}"
}

fn main() {
  lines: List<Text> = ["H,7", "D,1.25", "D,2"]
  Console.print(envelopes.add_trailers(batch_layout(), lines, classify, make_trailer).join(" "))
}
```

It prints this:

```text
H,7 D,1.25 D,2 T,7,3.25
```

The call fails with a `WriteError` if a trailer can't be written, or if a receiver would find a discrepancy in the output. It adds no padding.

## Splitting
`split` passes on the good groups of one level, once each, and accounts for the rest. That level's groups are the *units*, and the groups around them are their *envelopes*. Each unit has a *key*, by which a later call knows that it has already passed.

This example receives the damaged file from above, and then a whole copy. To try it, keep `make_trailer`, and replace `main` again.

```stet
// A batch is known by the numbers in its header and in any around it.
fn key_of(headers: [Text]) -> Text {
  headers.map(line => {
    :header(header) = classify(line) else panic("split only gives it headers")
    "{header.sequence else panic("parse gives each header a number")}"
  }).join("/")
}

fn renumber(_header: Text, number: Int) -> Text? { "H,{number}" }

// Keep `paid` between runs, so that no batch is paid twice when a file is resent.
// A batch that's lost whole or added may leave `held` empty, so always show the discrepancies.
fn pass_on(layout: Layout, lines: [Text], edit paid: Set<Text>) -> envelopes.Split<Text> {
  parts = envelopes.split(layout, lines, classify, make_trailer, "batch", key_of, paid, renumber)
  for batch in parts.passed { paid.add(batch.key) }
  for discrepancy in parts.report.discrepancies { Console.print("{discrepancy}") }
  parts
}

fn main() {
  var paid = Set<Text>()
  damaged: List<Text> = ["H,1", "D,5", "T,1,5", "H,2", "D,6", "H,3", "D,7", "T,3,7"]
  Console.print(pass_on(batch_layout(), damaged, edit paid).records.join(" "))

  resent: List<Text> = ["H,1", "D,5", "T,1,5", "H,2", "D,6", "T,2,6", "H,3", "D,7", "T,3,7"]
  parts = pass_on(batch_layout(), resent, edit paid)
  Console.print(parts.records.join(" "))
  Console.print("held {parts.held_totals.details} details, in {parts.held.size} places")
}
```

The first call passes batches 1 and 3, and renumbers batch 3 to close the gap. The second passes only batch 2, and holds the others as repeats. So it prints this:

```text
record 6, in the batch from record 4: the trailer is missing
H,1 D,5 T,1,5 H,2 D,7 T,2,7.00
H,2 D,6 T,2,6
held 2 details, in 2 places
```

After the layout, the records, the classifier and the trailer maker, `split` takes these arguments:

| Argument | What it is |
|-|-|
| `level` | The name of any one level |
| `key_of` | Gives a unit's key, from its envelopes' headers and its own, outermost first and as received |
| `earlier_keys` | The keys that earlier calls passed. The package stores nothing, so save each key in `passed` |
| `renumber` | Returns a header with a new number and no other change, or none to refuse |
| `limit` | Optional: the most units that may go out in one envelope of the level directly around them |

### Which units are held
A unit is held for the first of these reasons that applies, and otherwise passes.
1. `:rejected`: the check rejects it.
2. `:bad_envelope`: one of its envelopes is bad, in any of these ways. No other damage to an envelope holds a unit, even a wrong count or another wrong total.
   - It has lost its header or its trailer.
   - Its header lacks a required number, has an unknown amount, or has a number mismatch with its trailer.
   - Its header carries an amount, even zero, and the nearest trailer that has to total that name omits or misstates any such total, hash totals included. That's its own trailer, or else an outer envelope's. If none has to, the amount stays unchecked.
3. `:doubtful_number`: its trailer gives no number, and it or the next sibling with a number is out of sequence. The input can't say which of the two is wrong, so both sides of a break are held. On a `:unique` level, it's held if its trailer gives no number and any sibling has the same one, and only then. Rejected siblings count too.
4. `:repeat(key)`: its key was given, or has passed earlier in this call. Keys match exactly. A held unit doesn't use up its key, so a corrected copy can pass.

**A file that's cut off passes nothing until it's resent,** if it's an envelope. Without its trailer, nothing confirms that the units came under its header.

**If an envelope's header carries an amount, one changed detail holds all that envelope's units,** since a wrong total can't say whether the header or the detail changed. That's any detail which the nearest total adds up.

A record outside every unit is held as a `:stray`, unless it's filler or an envelope level's header or trailer.

### What a split returns
| A `Split`'s field | What it holds |
|-|-|
| `records` | What goes out: the passed units in order, under their own envelopes' headers, with new trailers for those. An envelope with no passed unit is left out, as is filler outside units. It's empty if nothing passes |
| `report` | The report that `check` gives. A repeat changes no verdict |
| `passed` | Each passed unit's `start` and `end` in the input, its `key`, and its `old_sequence` and `new_sequence` |
| `held` | Each held unit's or stray's `start` and `end`, and its `reason` |
| `passed_totals`, `held_totals` | The number of `details`, and the `sum(name)` of each amount that a control adds up. They come from records, never trailers. Whatever didn't go out counts as held, even an amount in a header |

A unit's or envelope's header keeps its number if that fits its level's rule after the siblings that went out before it. Otherwise it gets one more than their greatest or, with none before it, the level's required first. A renumbered unit gets a new trailer, and all else goes out as received.

A call that fails passes nothing. It fails with `UnknownLevel` for a level that the layout lacks, and with a `WriteError` if a trailer can't be written. It fails with a `RenumberError` if a new number is refused or would overflow, or if a renumbered header reads back as anything but the old one with that number. With a limit, it can also fail with a `LimitError`, as described below.

### What a split can't do
- **An empty `held` doesn't mean that all was well.** A unit that's lost whole leaves nothing to hold, and the input can't say which unit was added. So the units go out under a new trailer that agrees with them, for less or more than the sender stated. Only `report` can show it, so read its discrepancies after every split, as `pass_on` does.
- **Apart from a doubtful one, any number that no trailer repeats, even an envelope's, is taken on trust.** If it's garbled, so are the keys made from it. Those units can then pass again when the file is resent, and others can be held as their repeats.
- **If one envelope's trailer and the next one's header are both lost, and no number in the remaining trailer shows it, all their units go under the first header.** Their keys are made from that header too, so a whole copy of the second envelope can pass its units again.
- **An amount in a unit is only confirmed by the unit's own totals.** If only an envelope adds it up, a change to it shows in the report, but the unit passes, under a new trailer that agrees with it.
- **A new number may repeat one that an earlier call sent,** since a call only knows the earlier keys. In the example, two different batches go out as `H,2`.
- **Nothing pads what goes out.** Filler outside the units is left out, and none is added, so you have to pad each outgoing NACHA file again. If a limit cuts a file into parts, as described below, pad each one.
- **An amount in an envelope's header goes out with every copy of that envelope in which a unit passes,** since only units have keys.

### Limiting the units in an envelope
If a receiver takes at most 500 batches in a file, add `limit: 500` to the call. A file with more passed batches then goes out as several *parts*, in order, each full but the last. Held units take up no room, and units from different envelopes never share a part.

- Each part has the envelope's header, and a new trailer of its own.
- The parts are siblings. They stay inside any outer envelopes, whose trailers count each part as a group.
- Numbers follow the rule above, with the same failures. So parts of file 7 are all numbered 7 if files are `:unchecked`, and 7, 8, 9 if they're `:consecutive`, after which a received file 8 becomes 10. The units in each part start afresh.
- The same units pass as without a limit, with the same keys, and the report, the held list and the totals don't change. A unit's `new_sequence` is its number in its part.

**The parts of one call can have the same file and batch numbers, so a receiver's keys may take them for repeats.** Say that files are `:unchecked` and batches are `:consecutive_from(1)`. With a limit of 2, a file 7 of three batches goes out as two files numbered 7, each with a batch 1. A receiver that knows a batch by those two numbers then holds the third batch as a repeat of the first.

| A `LimitError` | When the call fails with it |
|-|-|
| `:below_one(limit)` | The limit is below 1 |
| `:outermost(level)` | The units are the outermost level, so nothing stands around them |
| `:repeated_amount(envelope, name)` | An envelope needs more than one part, and its header's amounts of that name don't come to zero |

**An envelope whose header carries an amount can't be cut,** even if only a hash total adds that amount up. Three parts under `F,7,100.00` would send 300.00 where 100.00 came in. It still goes out if its passed units fit in one part.

## Streams
`check`, `add_trailers` and `split` take a whole list. To check or write data that comes a record at a time, or with a classifier that needs state, use these.

| Call | What it does |
|-|-|
| `Checker(layout)` | Starts a stream. It keeps no records, so keep those of the open groups if you need them |
| `checker.push(classify(record))` | Returns the groups that this record closes, with their verdicts |
| `checker.finish()` | Returns a report with every discrepancy, and the groups that were still open |
| `Writer<Text>.new(layout, classify, make_trailer)` | Starts an outgoing stream |
| `writer.write(record)` | Returns any trailers that are due, and then the record |
| `writer.end_group()` | Ends the innermost group now, and returns its trailer |
| `writer.finish()` | Returns the remaining trailers |

Once a Writer's call has failed, every later call fails with the same error, since the output is incomplete. Make `finish` the last call, whether or not it fails. It takes the writer, so a variable that you use afterward holds a copy from before that call.

Memory only grows with the discrepancies, and with the sequence numbers of a `:unique` level.

## What's proved, and what's only tested
### Proved
The proofs start from what a classifier returns, so they don't cover classifying a record, or reading an `Amount` from text. They are about calls that return, and don't rule out a panic.

A `Checker` is proved for every layout and every stream. `check`, `split`, `add_trailers` and `Writer` also take your functions, such as the classifier. They are proved for every layout and stream too, but only with the functions in demo/ and test/. Yours go through the same code, with no proof of their own.

A group is *sound* if, going by its own records alone:
- It runs from a header of its level to a trailer of its level.
- That trailer states each of the level's controls and nothing else, and each is exactly what the records add up to. If it gives or has to give a sequence number, that's its header's.
- Its header has a number if the level is numbered, and each amount has a name that some control adds up.
- It holds only filler, details where its level allows them, and sound groups of the next level, whose numbers keep to that level's rule.

A stream is sound if it has only filler and one or more sound groups of the outermost level, whose numbers keep to the rule. soundness.stet has these definitions, and promises.stet has the claims.

When you check a stream, with `check` or a `Checker`:
- Every sound group is accepted, and no other is. So a group that lacks its trailer is never accepted, and nothing before or after a group changes its verdict.
- A report is clean if the stream is sound, and only then.
- A group lists every discrepancy found after its first record and up to its last, and all those of the groups that closed inside it. The report lists all those of every group.
- A group is never charged with a discrepancy from a position before its `start` or after its `end`.
- A group that has a header has that header's number, and the exact totals of its records, even if it's rejected or has lost its trailer. One without a header has no number.
- Each record that isn't filler is in a group, or is at the position of a discrepancy.
- No group is empty or reported twice.
- `accepted` and `rejected` fail if the layout lacks the level, with an error that holds the name. Otherwise they give just the report's groups of that level and verdict, once each.

When you write:
- If `add_trailers` or `writer.write` succeeds, it returns the records that it was given, once each and in order, apart from trailers.
- Once `write` or `end_group` has failed, every later `write`, `end_group` or `finish` fails with the same error.

`split` fails if the layout lacks the level, or if it's given a limit that's below 1 or on the outermost level. When it succeeds, with a limit or without:
- Each unit that it lists as passed is a sound group of that level, so none is rejected.
- No two of those are listed with the same key, and none with a key that was given. So no key passes twice across calls that are given the earlier keys.
- The passed totals are those of the records that go out. With the held totals, they add up to exactly what was received, in details and in each sum.

### Checked on every call
These rules hold because the package tests its own output as it runs, with your functions as with any others. What's proved, as above with the functions in demo/ and test/, is that nothing gets past those tests.
- The writer reads back each record that it's about to return, including the trailers that your function makes, and fails if that finds a discrepancy. So a total that was cut to fit its field isn't sent, a `Writer` never returns a record that would get a discrepancy, and what `add_trailers` returns is a sound stream. So is what `split` sends out, if anything.
- A split with a limit counts the units in each envelope of its output, and would panic if one had too many. So no envelope goes out with more units than the limit.

`split` also reads back each header that it has renumbered, and some indexes and counts in the package's own state are checked as they run.

### Only tested
These are tested on generated layouts, which have every measure and option, with sound and damaged streams:
- Which discrepancies a damaged stream gets: their kinds, contents, owners and order, and the exact position of each.
- Which rejected groups are listed, where each starts and ends, and the totals of one that has lost its header.
- That the writer succeeds on sound input, keeps the trailers that it's given, and adds only the trailers that are due.
- That the records which a split sends out are those of the units listed as passed, and that each key is made from the right headers. Paying each batch once depends on both.
- That a unit in a bad envelope or with a doubtful number is held, and that a unit with no reason to be held passes.
- That a limit doesn't change which units pass or are held, or their keys. A proof covers only part of this: cutting the chosen units into parts doesn't change which are listed, their order or their keys.
- The rest of a split: what's listed as held, where each part begins, the new numbers, and that the report is `check`'s.

Each whole report is compared with that of a slow, plain reader (tests/reference.tests), and each whole split with that of a slow, plain version (tests/split_reference.tests). tests/harm.tests garbles a unit's number, changes a header's amount or loses records, and checks that a resend then pays each unit once, where the input shows the damage.

These have tests of their own:
- The other ways that a split fails.
- That `Layout` accepts the levels that make sense, and refuses the rest.
- Reading, converting and printing amounts, finding a figure by its name, and the wording of messages.
- That a million records go through, that 200,000 batches are split in seconds, whether against a million keys or into a part each, and that nothing panics.
- That a check's time grows in step with the records, in a development build too, even with repeats and strays around a `:unique` level.
- That the examples above print what's shown, and that `pass_on` pays each batch once and prints every discrepancy (test/readme.sh).
