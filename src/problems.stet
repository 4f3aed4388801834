// What can be wrong with a file, or with some of its records.
import ./slip_id { SlipId }

pub type Fault =
  | no_header
  | copy_of(Text)
  | no_trailer
  | no_batch_trailer
  | after_trailer
  | unknown_record
  | wrong_length(Int)
  | wrong_count(stated: Int, found: Int)
  | bad_field(Text)
  | repeated_sequence_number
  | missing_partner(letter: u8)
  | unexpected_segment(letter: u8)
  | may_have_lost_segment
  | unknown_code(Text)

// `slip` is the one that the records were about, if that much could be read.
pub data Problem { file: Text, line: Int, fault: Fault, slip: SlipId? = none }

pub fn Fault.describe(self) -> Text {
  match self {
    :no_header => "the file doesn't begin with a CNAB 240 header"
    :copy_of(name) => "the file is a copy of {name}"
    :no_trailer => "the file ends without its trailer, so records may be missing"
    :no_batch_trailer => "the batch before this record ends without its trailer"
    :after_trailer => "the file goes on after its trailer, and the rest wasn't read"
    :unknown_record => "the line isn't a record that belongs here"
    :wrong_length(size) => "a record has {size} characters, and not 240"
    :wrong_count(stated, found) => "the trailer counts {stated} records, but there are {found}"
    :bad_field(name) => "the {name} isn't valid"
    :repeated_sequence_number => "an earlier record of this batch has the same sequence number"
    :missing_partner(letter) => "segment {Char(letter)} is missing its partner"
    :unexpected_segment(letter) => "segment {Char(letter)} doesn't belong here"
    :may_have_lost_segment => "the next record is damaged or missing, and may be this one's R"
    :unknown_code(code) => "code {code} isn't in the tables"
  }
}
