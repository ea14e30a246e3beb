// What the claims mean by a sound group and a sound stream. None of this is compiled.
//
// `is_sound_group` is given nothing but the group's own records. So a verdict that agrees with it
// can't depend on a sibling. A depth of -1 stands for the stream itself.

import ./kind { Kind }
import ./layout { Layout }
import ./meaning { is_header_of, is_in_sequence, is_right_trailer, record_count }

// Whether these records are one whole group at this depth, with nothing wrong anywhere inside.
pub spec fn is_sound_group(layout: Layout, depth: Int, kinds: [Kind]) -> Bool {
  begins_soundly(layout, depth, kinds) and still_open(kinds) == 0
}

pub spec fn is_sound_stream(layout: Layout, kinds: [Kind]) -> Bool {
  are_all_in_place(layout, kinds) and still_open(kinds) == 0 and record_count(kinds) > 0
}

// Whether these are the first records of a group at this depth, or all of them, and none is wrong.
pub spec fn begins_soundly(layout: Layout, depth: Int, kinds: [Kind]) -> Bool {
  opaque

  last = kinds.last() else return false
  before = kinds[..kinds.size - 1]
  if before.size == 0 { return opens(layout, depth, last) }
  begins_soundly(layout, depth, before)
    and still_open(before) > 0
    and is_in_place(layout, depth + still_open(before) - 1, before, last)
}

// The same, for the first records of a stream.
pub spec fn are_all_in_place(layout: Layout, kinds: [Kind]) -> Bool {
  opaque

  last = kinds.last() else return true
  before = kinds[..kinds.size - 1]
  are_all_in_place(layout, before) and is_in_place(layout, still_open(before) - 1, before, last)
}

pub spec fn still_open(kinds: [Kind]) -> Int {
  kinds.count(kind => kind is :header(_)) - kinds.count(kind => kind is :trailer(_))
}

// Whether a record may follow these, which leave the innermost open group at this depth.
pub spec fn is_in_place(layout: Layout, depth: Int, before: [Kind], next: Kind) -> Bool {
  if depth == -1 { return may_come_next(layout, depth, before, next) }
  level = layout.levels.get(depth) else return false
  start = before.find_last_where(kind => is_header_of(kind, level.name)) else return false
  may_come_next(layout, depth, before[start..], next)
}

// Whether a record may come next, directly in a group at this depth that has these records so far.
pub spec fn may_come_next(layout: Layout, depth: Int, kinds: [Kind], next: Kind) -> Bool {
  match next {
    :header(header) => opens(layout, depth + 1, next)
      and if header.sequence is some(number) {
        is_in_sequence(layout.levels[depth + 1].numbering, numbers_of(kinds, header.level), number)
      }
    :detail(_) => layout.levels.get(depth) is some(level)
      and (depth == layout.levels.size - 1 or level.allows_details)
      and has_known_amounts(layout, next)
    :trailer(trailer) => layout.levels.get(depth) is some(level)
      and trailer.level == level.name
      and is_right_trailer(level, kinds, trailer)
    :filler => true
    :unreadable(_) => false
  }
}

// Whether a record is a header for this depth, and has nothing wrong in itself.
pub spec fn opens(layout: Layout, depth: Int, kind: Kind) -> Bool {
  layout.levels.get(depth) is some(level)
    and kind is :header(header)
    and header.level == level.name
    and (header.sequence is not none or level.numbering is :unchecked)
    and has_known_amounts(layout, kind)
}

pub spec fn has_known_amounts(layout: Layout, kind: Kind) -> Bool {
  match kind {
    :header(header) => every amount in header.amounts { layout.amount_names.has(amount.name) }
    :detail(amounts) => every amount in amounts { layout.amount_names.has(amount.name) }
    :trailer(_) | :filler | :unreadable(_) => true
  }
}

// The numbers in the headers of one level.
pub spec fn numbers_of(kinds: [Kind], level: Text) -> [Int] {
  kinds.flat_map(kind => number_of(kind, level))
}

pub spec fn number_of(kind: Kind, level: Text) -> [Int] {
  if kind is :header(header) and header.level == level and header.sequence is some(number) {
    [number]
  } else {
    []
  }
}
