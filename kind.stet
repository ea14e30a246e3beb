// What the user's function says about each record.

import ./amount { Amount }

// A named number: an amount that a record carries, or a total that a trailer states.
pub data Figure { name: Text, value: Amount }

pub fn Figure.new(name: Str, take value: Amount) -> Figure { Figure { name, value } }

// A header's amounts count toward its own group's sums, as an opening balance might.
pub data Header { level: Text, sequence: Int? = none, amounts: List<Figure> = [] }

// Each figure is named after one of the level's controls.
pub data Trailer { level: Text, sequence: Int? = none, figures: List<Figure> = [] }

pub fn Trailer.figure(self, name: Str) -> Amount? {
  @figures.first_where(figure => figure.name == name)?.value
}

pub type Kind =
  | header(Header)
  // A record of the data itself, with the amounts that it adds to the sums.
  | detail(List<Figure>)
  | trailer(Trailer)
  // Padding or a comment, which may stand anywhere and is never counted.
  | filler
  // A record that can't be understood, and the reason.
  | unreadable(Text)

pub fn Kind.amounts(self) -> [Figure] {
  match self {
    :header(header) => header.amounts
    :detail(amounts) => amounts
    :trailer(_) | :filler | :unreadable(_) => []
  }
}
