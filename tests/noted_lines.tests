// A record format for splitting the streams of any layout. Each record is a Kind with a note.

import envelopes { Header, Kind, Level, Split, Trailer }
import ./sample { layout_of }

// The note stands for the fields that a classifier ignores, and shows where a record came from.
pub data Line { kind: Kind, note: Text }

pub fn classify(line: Line) -> Kind { line.kind }

pub fn make_trailer(header: Line, trailer: Trailer) -> Line? {
  Line { kind: :trailer(trailer), note: "trailer for {header.note}" }
}

pub fn renumber(line: Line, number: Int) -> Line? {
  :header(header) = line.kind else return none
  Line { kind: :header(Header { ..header, sequence: number }), note: "{line.note} renumbered" }
}

pub fn key_of(headers: [Line]) -> Text {
  headers
    .map(line => {
      :header(header) = line.kind else panic("a key is made from headers alone")
      "{header.level} {header.sequence.map(number => "{number}") else "unnumbered"}"
    })
    .join("/")
}

// Each line's note is its position.
pub fn lines_of(kinds: [Kind]) -> List<Line> {
  List.filled_by(kinds.size, at => Line { kind: kinds[at], note: "{at}" })
}

pub fn split(
  levels: List<Level>,
  lines: [Line],
  depth: Int,
  keys: Set<Text>,
  limit: Int? = none,
) -> Split<Line> {
  level = levels[depth].name
  envelopes.split(
    layout_of(levels),
    lines,
    classify,
    make_trailer,
    level,
    key_of,
    keys,
    renumber,
    limit,
  )
}
