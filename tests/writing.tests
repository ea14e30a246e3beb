import envelopes { Discrepancy, Kind, Level, Trailer, WriteError, Writer }
import random
import ./fixed_layout { FixedLine, damage_fixed_stream, is_sound_stream, sound_fixed_stream }
import ./generated_layouts { any_levels, damage, sound_stream }
import ./reference { expected_report, totals_of }
import ./sample { classify, layout_of, levels, make_faulty }

fn make_trailer(_header: Text, trailer: Trailer) -> Text? {
  number = trailer.sequence.map(sequence => " {sequence}") else ""
  "/{trailer.level}{number}{trailer.figures.map(each => " {each.name}={each.value}").join("")}"
}

fn written(records: Str, levels: List<Level> = levels()) -> Text {
  input: List<Text> = records.split(';').map(record => "{record.trim()}")
  envelopes.add_trailers(layout_of(levels), input, classify, make_trailer).join("; ")
}

test "each group gets its trailer before the next header, or at the end" {
  expect written("file; batch 4; pay 0.1; pay 0.2; batch 5; file")
    == "file; batch 4; pay 0.1; pay 0.2; /batch 4 count=2 total=0.3; "
      + "batch 5; /batch 5 count=0 total=0; /file batches=2 total=0.3; file; /file batches=0 total=0"
}

test "a trailer leaves the number out if its level does" {
  expect written("file 3", [Level { name: "file", repeats_sequence: false }]) == "file 3; /file"
}

test "a trailer that's given is kept if it's right, and refused if it's wrong" {
  expect written("file; batch; pay 1; /file batches=1 total=1.00")
    == "file; batch; pay 1; /batch count=1 total=1; /file batches=1 total=1.00"
  expect written("file; batch; pay 1; /batch count=1 total=2") fails :rejected(Discrepancy {
    problem: :mismatch(_),
    ..,
  })
}

test "records that a receiver would reject are refused" {
  var numbered = levels()
  numbered[1].numbering = :consecutive
  records = each("#", "pay 1", "batch 1", "file; pay x", "file; /batch", "file; batch 1; batch 3")
  expect written(records, numbered) fails :rejected(_)
}

test "a refusal says what a receiver would find, or which trailer can't be written" {
  expect "{WriteError.rejected(Discrepancy { position: 0, owner: none, problem: :empty })}"
    == "the output would be rejected: record 1: there are no records"
  expect "{WriteError.unwritable(Trailer { level: "batch" })}"
    == "the trailer of a batch can't be written"
}

test "a trailer that's made wrongly fails that call and all later ones" {
  record: Text? = each(none, "#", "/file batches=1 total=100", "/batch count=1 total=00")
  var writer = Writer<Text>.new(layout_of(levels()), classify, make_faulty(_, _, record))
  for given in ["file", "batch", "pay 100"] { expect writer.write(given) == [given] }

  if record == "/batch count=1 total=00" {
    expect writer.write("batch") fails :rejected(Discrepancy { position: 3, .. })
  } else {
    expect writer.write("batch") fails :unwritable(Trailer { level: "batch", .. })
  }

  expect writer.write("#") fails _
  expect writer.end_group() fails _
  expect writer.finish() fails _
}

fn make_line(header: FixedLine, trailer: Trailer) -> FixedLine? {
  :header(depth, number) = header else return none
  details = try trailer.figure("details")?.to_units(0)
  records = try trailer.figure("records")?.to_units(0)
  boxes = if depth == 2 { 0 } else { try trailer.figure("boxes")?.to_units(0) }
  :trailer(depth, number, [details, records, boxes, try trailer.figure("sum")?.to_units(2)])
}

test "the writer puts back the trailers of any sound stream" (seed: u64) {
  var rng = random.new(seed), output = List<FixedLine>()
  var writer = Writer<FixedLine>.new(fixed_layout.layout(), fixed_layout.classify, make_line)
  lines = sound_fixed_stream(edit rng)
  for at, line in lines {
    if line is not :trailer(_, _, _) {
      output.append(writer.write(line))
    } else if lines[at..].first_where(next => next is not :trailer(_, _, _))
        is some(:pay(_) | :padding) {
      output.push(writer.end_group() else panic("a group is open"))
    }
  }

  expect output + writer.finish() == lines
}

test "whatever the writer returns for a damaged stream is sound" (seed: u64) {
  var rng = random.new(seed), lines = sound_fixed_stream(edit rng)
  damage_fixed_stream(edit rng, edit lines)
  layout = fixed_layout.layout()
  output = envelopes.add_trailers(layout, lines, fixed_layout.classify, make_line) catch _ {
    expect not is_sound_stream(lines)
    return
  }

  expect is_sound_stream(output)
}

// Adds a trailer wherever a header, an outer trailer or the end would cut a group off. It doesn't
// look for damage.
fn with_trailers(levels: [Level], records: [Kind]) -> List<Kind> {
  var output = List<Kind>(), starts = List<Int>()
  for at in 0..=records.size {
    staying_open = match records.get(at) {
      some(:header(it)) => levels.find_where(level => level.name == it.level) else starts.size
      some(:trailer(it)) =>
        (levels.find_where(level => level.name == it.level) else starts.size) + 1
      some(_) => starts.size
      none => 0
    }

    while starts.size > staying_open {
      group = output[starts.remove(starts.size - 1)..]
      :header(header) = group[0] else panic("a group starts with its header")
      level = levels.first_where(it => it.name == header.level) else continue
      sequence = if level.repeats_sequence { header.sequence } else { none }
      output.push(:trailer(Trailer {
        level: level.name,
        sequence,
        figures: totals_of(level, group),
      }))
    }

    record = records.get(at) else break
    if record is :header(_) { starts.push(output.size) }
    if record is :trailer(_) { _ = starts.pop() }
    output.push(record)
  }

  output
}

fn as_is(record: Kind) -> Kind { record }

fn make_kind(header: Kind, trailer: Trailer) -> Kind? {
  if header is :header(it) and it.level == trailer.level { :trailer(trailer) } else { none }
}

test "for any layout, the writer adds just the trailers, or fails at the first damage" (seed: u64) {
  var rng = random.new(seed)
  drawn_levels = any_levels(edit rng)
  layout = layout_of(drawn_levels)
  var records = sound_stream(edit rng, drawn_levels)
  expect envelopes.add_trailers(layout, records, as_is, make_kind) == records

  share_kept = rng.float()
  records = records.filter(record => record is not :trailer(_) or rng.chance(share_kept))
  for _ in 0..3 {
    output = with_trailers(drawn_levels, records)
    if expected_report(drawn_levels, output).discrepancies.first() is some(first) {
      _ = envelopes.add_trailers(layout, records, as_is, make_kind) catch error {
        expect error == :rejected(first)
        return
      }

      panic("the writer let this through: {first}")
    }

    expect envelopes.add_trailers(layout, records, as_is, make_kind) == output
    damage(edit rng, edit records)
  }
}
