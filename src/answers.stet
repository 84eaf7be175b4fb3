// What reviewers have said about doubtful phrases.
import ./thai { Code }

// A phrase is dropped by replacing it with nothing.
pub type Outcome = keep | replace(List<Code>)

// `source` is its sheet's name and line, as FILE:LINE.
pub data Answer { outcome: Outcome, source: Text }

// The first answer for each phrase, whose clear repairs have been made.
pub type Answers { pub readonly by_phrase: Map<List<u8>, Answer> }

pub fn Answers.new() -> Answers { Answers { by_phrase: Map() } }

pub data Conflict { earlier_source: Text }

pub fn Answers.add(edit self, phrase: [u8], answer: Answer) {
  // An answer never displaces an earlier one, and is refused exactly if they differ.
  claim every known, earlier in old @by_phrase { @by_phrase.get(known) == earlier }
  claim fails
    == ((old @by_phrase).get(phrase) is some(earlier) and earlier.outcome != answer.outcome)
  claim if succeeds { @by_phrase.get(phrase)?.outcome == answer.outcome }

  first = @by_phrase.get_or_insert(phrase, answer)
  if first.outcome != answer.outcome { fail Conflict { earlier_source: first.source } }
}
