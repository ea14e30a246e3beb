// Writes a million records as a stream, damages every thousandth batch on the way, and checks what
// arrives. Then it writes a long list, checks it and splits it. Work that grew with the square of
// the records would keep this from finishing.
//
// Like each program in this package, it has to call `split`. timings.stet says why.

import envelopes { Amount, Checker, Control, Figure, Header, Kind, Layout, Level, Trailer, Writer }

const batches = 100_000
const payments = 8

type Receiver {
  checker: Checker,
  accepted: Int = 0,
  rejected: List<Int> = [],
  file_discrepancies: Int = 0,
}

fn Receiver.receive(edit self, records: [Kind]) {
  for record in records {
    is_lost =
      record is :trailer(trailer) and trailer.sequence is some(number) and number % 1000 == 0
    if is_lost { continue }

    for group in @checker.push(record) {
      if group.level == "file" {
        @file_discrepancies = group.discrepancies.size
      } else if group.is_accepted() {
        @accepted += 1
      } else {
        @rejected.push(group.sequence else panic("each batch has a number"))
      }
    }
  }
}

fn as_is(record: Kind) -> Kind { record }

fn make_trailer(_header: Kind, trailer: Trailer) -> Kind? { :trailer(trailer) }

fn main() {
  controls: List<Control> = [Control("count", :details), Control("total", :sum("pay"))]
  layout = Layout([
    Level { name: "file", controls },
    Level { name: "batch", controls, numbering: :unique },
  ])

  payment = Kind.detail([Figure("pay", Amount.of_units(Int.max_value(), 2))])
  write_and_check_stream(layout, payment)

  sent = write_list(layout, payment)
  check_list(layout, sent)
  split_as_one_file(layout, sent)
}

fn write_list(layout: Layout, payment: Kind) -> List<Kind> {
  var records: List<Kind> = [:header(Header { level: "file" })]
  for number in 1..=batches {
    records.extend([:header(Header { level: "batch", sequence: number }), copy payment])
  }

  envelopes.add_trailers(layout, records, as_is, make_trailer)
}

fn check_list(layout: Layout, sent: [Kind]) {
  report = envelopes.check(layout, sent, as_is)
  if not report.is_clean() or report.groups.size != batches + 1 { panic("the list isn't accepted") }
}

fn split_as_one_file(layout: Layout, sent: [Kind]) {
  parts = envelopes.split(
    layout,
    sent,
    as_is,
    make_trailer,
    "file",
    _ => "the file",
    Set(),
    (_, _) => none,
  )
  if parts.records != sent { panic("a sound file doesn't pass as it came") }
}

fn write_and_check_stream(layout: Layout, payment: Kind) {
  var writer = Writer<Kind>.new(layout, as_is, make_trailer)
  var receiver = Receiver { checker: Checker(layout) }
  receiver.receive(writer.write(:header(Header { level: "file" })))
  for number in 1..=batches {
    receiver.receive(writer.write(:header(Header { level: "batch", sequence: number })))
    for _ in 0..payments { receiver.receive(writer.write(payment)) }
  }

  receiver.receive(writer.finish())
  damaged = List.filled_by(batches / 1000, index => (index + 1) * 1000)
  if receiver.rejected != damaged { panic("the wrong batches were rejected") }
  if receiver.accepted != batches - damaged.size { panic("a sound batch went missing") }
  if receiver.file_discrepancies != damaged.size { panic("the file has the wrong discrepancies") }
}
