// What can be wrong with a stream, and how it's worded.

import ./amount { Amount }

pub data Mismatch { name: Text, declared: Amount, found: Amount }

pub data SequenceMismatch { header: Int?, trailer: Int? }

pub data OutOfSequence { level: Text, sequence: Int, previous: Int? }

pub type Problem =
  | missing_header
  | missing_trailer
  // The trailer states a figure that the records don't add up to.
  | mismatch(Mismatch)
  // The trailer doesn't state this control.
  | missing_figure(Text)
  // The header has no sequence number, though its level is numbered.
  | missing_sequence
  | sequence_mismatch(SequenceMismatch)
  // A header's number doesn't fit with its siblings'. There's no telling which of them is wrong, so
  // this is charged to the group around them.
  | out_of_sequence(OutOfSequence)
  // These three are names that the layout doesn't have. Ignoring them would let a misspelling in
  // the classifier turn a check off.
  | unknown_figure(Text)
  | unknown_amount(Text)
  | unknown_level(Text)
  // This holds the classifier's reason.
  | unreadable(Text)
  // The stream has no records, or only filler.
  | empty

// Identifies a group by its level and the position of its first record.
pub data Owner { level: Text, start: Int }

// Messages count records from 1, as people do.
internal fn Owner.describe(self) -> LogLine { "the {@level} from record {i128(@start) + 1}" }

pub data Discrepancy {
  // The record where it was found, counting from 0. For a missing header or trailer, this is where
  // that should have been, so it may be just past the last record.
  position: Int,
  // The innermost group that it's charged to, or none for the stream itself.
  owner: Owner?,
  problem: Problem,
}

pub Problem is Shown {
  fn text(self) -> LogLine {
    match self {
      :missing_header => "the header is missing"
      :missing_trailer => "the trailer is missing"
      :mismatch(it) => "the trailer gives {it.name} as {it.declared}, but it's {it.found}"
      :missing_figure(name) => "the trailer doesn't give {name}"
      :missing_sequence => "the header has no sequence number"
      :sequence_mismatch(it) => {
        "the header's number is {or_none(it.header)}, but the trailer's is {or_none(it.trailer)}"
      }
      :out_of_sequence(it) => match it.previous {
        some(previous) =>
          "the {it.level} numbered {it.sequence} is out of sequence after {previous}"
        none => "the {it.level} numbered {it.sequence} can't be the first"
      }
      :unknown_figure(name) => "the trailer gives {name}, which isn't a control of its level"
      :unknown_amount(name) => "no control adds up the amount {name}"
      :unknown_level(name) => "no level is named {name}"
      :unreadable(reason) => "the record is unreadable: {reason}"
      :empty => "there are no records"
    }
  }
}

fn or_none(number: Int?) -> Text { "{number else return "none"}" }

pub Discrepancy is Shown {
  fn text(self) -> LogLine {
    record = i128(@position) + 1
    owner = @owner else return "record {record}: {@problem}"
    "record {record}, in {owner.describe()}: {@problem}"
  }
}
