// The user's description of a format: its levels, and what each level's trailer has to state.

import ./meaning { adds_up, is_summed }
import ./sequence { Numbering }

pub type BlockSize = Int where it >= 1

// How a figure in a trailer is worked out from its group. Each one covers the groups inside too.
pub type Measure =
  // The number of detail records.
  | details
  // The number of records, counting the group's own header and trailer.
  | records
  // The number of records between the group's own header and trailer.
  | inner_records
  // The number of blocks of this size that `records` would fill, the last of them maybe in part.
  | blocks(BlockSize)
  // The number of headers of this level, which has to be further in.
  | groups(Text)
  // The sum of the amounts that have this name.
  | sum(Text)
  // That sum with only this many digits kept before the point, which is known as a hash total.
  | hash(Text, u8)

// A figure that a trailer has to state.
pub data Control { name: Text, measure: Measure }

pub fn Control.new(name: Str, take measure: Measure) -> Control { Control { name, measure } }

pub data Level {
  name: Text,
  controls: List<Control> = [],
  numbering: Numbering = :unchecked,
  // Whether a trailer has to repeat its header's sequence number. One that it gives is checked
  // either way.
  repeats_sequence: Bool = true,
  // Lets details stand directly in a group of this level. They always can in the innermost one.
  allows_details: Bool = false,
}

pub type Layout {
  // The outermost comes first. A level's index here is its depth.
  pub readonly levels: List<Level>,
  // The names of the amounts that some control adds up.
  pub readonly amount_names: List<Text>,
} where levels.size >= 1
  claim every i in 0..@levels.size {
    every j in 0..i { @levels[i].name != @levels[j].name }
  }
  claim every i in 0..@amount_names.size {
    every j in 0..i { @amount_names[i] != @amount_names[j] }
  }

pub type LayoutError =
  | no_levels
  | repeated_level(Text)
  | repeated_control(Text)
  | not_an_inner_level(Text)

pub LayoutError is Shown {
  fn text(self) -> LogLine {
    match self {
      :no_levels => "a layout needs at least one level"
      :repeated_level(name) => "two levels are named {name}"
      :repeated_control(name) => "two controls of one level are named {name}"
      :not_an_inner_level(name) => "a control counts {name}, which isn't a level further in"
    }
  }
}

// Takes the levels from the outermost to the innermost.
pub fn Layout.new(take levels: List<Level>) -> Layout fails LayoutError {
  claim if succeeds { result.levels == old levels }
  claim if succeeds {
    every name: Text { result.amount_names.has(name) == is_summed(old levels, name) }
  }

  if levels.is_empty() { fail :no_levels }

  var amount_names = List<Text>()
  for depth, level in levels {
    if levels[..depth].any(outer => outer.name == level.name) { fail :repeated_level(level.name) }

    for index, control in level.controls {
      invariant every name: Text {
        amount_names.has(name)
          == (is_summed(levels[..depth], name)
            or level.controls[..index].any(it => adds_up(it, name)))
      }

      if level.controls[..index].any(earlier => earlier.name == control.name) {
        fail :repeated_control(control.name)
      }

      match control.measure {
        :groups(name) => if not levels[depth + 1..].any(inner => inner.name == name) {
          fail :not_an_inner_level(name)
        }
        :sum(name) | :hash(name, _) => _ = amount_names.push_unique(name)
        :details | :records | :inner_records | :blocks(_) => {}
      }
    }
  }

  Layout { levels, amount_names }
}

pub fn Layout.depth_of(self, level_name: Str) -> Size? {
  @levels.find_where(level => level.name == level_name)
}

internal fn Layout.holds_details(self, depth: Size) -> Bool {
  depth == @levels.size - 1 or @levels[depth].allows_details
}
