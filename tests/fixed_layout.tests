// One fixed layout of three levels, with sound and damaged streams for it, and a plain definition
// of its sound groups that's written from the spec. generated_layouts.tests has the other layouts.
//
// The definition looks at nothing outside the group. So if the package agrees with it, no verdict
// depends on a sibling.

import envelopes { Amount, Control, Figure, Header, Kind, Layout, Level, Trailer }
import random { Rng }
import ./sample { layout_of }

pub type Depth = Int where 0 <= it <= 2

// A trailer's figures are its details, its records, its boxes and its sum.
pub type FixedLine = header(Depth, Int) | pay(Int) | trailer(Depth, Int, [Int; 4]) | padding | junk

pub const fixed_level_names: List<Text> = ["file", "batch", "box"]

// A batch may hold details beside its boxes, and a file may not.
pub fn layout() -> Layout {
  layout_of(List.filled_by(3, depth => {
    var controls = [Control("details", :details), Control("records", :records)].list()
    if depth < 2 { controls.push(Control("boxes", :groups("box"))) }
    controls.push(Control("sum", :sum("pay")))
    Level {
      name: fixed_level_names[depth],
      controls,
      numbering: :consecutive_from(1),
      allows_details: depth == 1,
    }
  }))
}

pub fn classify(line: FixedLine) -> Kind {
  match line {
    :header(depth, number) => :header(Header { level: fixed_level_names[depth], sequence: number })
    :pay(cents) => :detail([Figure("pay", Amount.of_units(cents, 2))])
    :trailer(depth, number, stated) => {
      var figures = List<Figure>()
      figures.push(Figure("details", Amount.of_int(stated[0])))
      figures.push(Figure("records", Amount.of_int(stated[1])))
      if depth < 2 or stated[2] != 0 { figures.push(Figure("boxes", Amount.of_int(stated[2]))) }
      figures.push(Figure("sum", Amount.of_units(stated[3], 2)))
      :trailer(Trailer { level: fixed_level_names[depth], sequence: number, figures })
    }
    :padding => :filler
    :junk => :unreadable("junk")
  }
}

// Returns the figures of a group that has these lines between its header and its trailer.
fn figures_of(body: [FixedLine]) -> [Int; 4] {
  [
    body.count(line => line is :pay(_)),
    body.count(line => line is not :padding) + 2,
    body.count(line => line is :header(2, _)),
    body.sum(line => if line is :pay(cents) { cents } else { 0 }),
  ]
}

// If a sound group starts here, returns where it ends.
pub fn sound_end(lines: [FixedLine], start: Int) -> Int? {
  :header(depth, number) = lines[start] else return none
  var at = start + 1, children = 0
  loop {
    match try lines.get(at) {
      :padding => at += 1
      :pay(_) if depth >= 1 => at += 1
      :header(inner, child) if inner == depth + 1 and child == children + 1 => {
        children += 1
        at = try sound_end(lines, at)
      }
      else => break
    }
  }

  if lines[at] == :trailer(depth, number, figures_of(lines[start + 1..at])) { at + 1 } else { none }
}

pub fn is_sound_stream(lines: [FixedLine]) -> Bool {
  var at = 0, files = 0
  while at < lines.size {
    if lines[at] is :padding {
      at += 1
      continue
    }

    files += 1
    if lines[at] != :header(0, files) { return false }
    at = sound_end(lines, at) else return false
  }

  files > 0
}

pub fn sound_fixed_stream(edit rng: Rng) -> List<FixedLine> {
  var lines = List<FixedLine>()
  for number in 1..=1 + rng.below(2) { lines.append(sound_group(edit rng, 0, number)) }
  lines
}

fn sound_group(edit rng: Rng, depth: Depth, number: Int) -> List<FixedLine> {
  var body = List<FixedLine>(), children = 0
  for _ in 0..rng.below(5) {
    choice = rng.below(6)
    if choice == 0 {
      body.push(:padding)
    } else if depth == 2 or (depth == 1 and choice == 1) {
      body.push(:pay(rng.below(7) - 2))
    } else {
      children += 1
      body.append(sound_group(edit rng, depth + 1, children))
    }
  }

  figures = figures_of(body)
  body.insert(0, :header(depth, number))
  body.push(:trailer(depth, number, figures))
  body
}

pub fn damage_fixed_stream(edit rng: Rng, edit lines: List<FixedLine>) {
  if lines.is_empty() { return }
  at = rng.below(lines.size)
  other = rng.below(lines.size)
  match rng.below(7) {
    0 => _ = lines.remove(at)
    1 => lines.insert(at, lines[other])
    2 => lines.swap(at, other)
    3 => lines[at] = :junk
    4 => lines.remove_range(min(at, other), max(at, other))
    5 => lines.truncate(at)
    else => lines[at] = off_by_one(edit rng, lines[at])
  }
}

fn off_by_one(edit rng: Rng, line: FixedLine) -> FixedLine {
  match line {
    :header(depth, number) => :header(depth, number + 1)
    :pay(cents) => :pay(cents + 1)
    :trailer(depth, number, stated) => {
      if rng.below(5) == 0 { return :trailer(depth, number + 1, stated) }
      var figures = stated
      figures[rng.below(4)] += 1
      :trailer(depth, number, figures)
    }
    :padding | :junk => :pay(0)
  }
}
