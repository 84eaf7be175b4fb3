// What reviewers have said about doubtful phrases.
import ./findings { Finding, are_runs_of }
import ./listings { Grid }
import ./phrases { Phrase }
import ./thai { Code }

// A phrase is dropped by replacing it with nothing.
pub type Outcome = keep | replace(List<Code>)

// `source` is its sheet's name and line, as FILE:LINE.
pub data Answer { outcome: Outcome, source: Text }

// The first answer for each phrase, whose clear repairs have been made.
pub type Answers { pub readonly by_phrase: Map<List<u8>, Answer> }

pub fn Answers.new() -> Answers { Answers { by_phrase: Map() } }

pub data Conflict { earlier_source: Text }

pub fn Answers.add(edit self, phrase: [u8], answer: Answer) {
  // An answer never displaces an earlier one, and is refused exactly if they differ.
  claim every known, earlier in old @by_phrase { @by_phrase.get(known) == earlier }
  claim fails
    == ((old @by_phrase).get(phrase) is some(earlier) and earlier.outcome != answer.outcome)
  claim if succeeds { @by_phrase.get(phrase)?.outcome == answer.outcome }

  first = @by_phrase.get_or_insert(phrase, answer)
  if first.outcome != answer.outcome { fail Conflict { earlier_source: first.source } }
}

// By the position that a verdict gives for its answer.
pub fn Answers.sources(self) -> List<Text> { @by_phrase.map((_, answer) => answer.source) }

// What the findings in some rows become, once the answers are taken into account.
pub fn Answers.apply(self, grid: Grid, take found: List<Finding>) -> List<Finding> {
  proved require are_runs_of(grid.text, found)
  claim are_runs_of(grid.text, result)
  claim result
    == if @by_phrase.is_empty() {
      old found
    } else {
      phrases.around(grid.text, old found).flat_map(phrase => @settle(grid, phrase))
    }

  if @by_phrase.is_empty() { return found }
  all = phrases.around(grid.text, found)
  var settled = List<Finding>()
  for at, phrase in all {
    invariant settled == all[..at].flat_map(done => @settle(grid, done))
    invariant at == all.size or every finding in settled { finding.span.end <= all[at].span.start }

    settled.append(@settle(grid, phrase))
  }

  settled
}

fn Answers.settle(self, grid: Grid, phrase: Phrase) -> List<Finding> {
  spec said = if phrase.has_doubt() { @by_phrase.get(phrase.compared_form()) } else { none }

  proved require phrase.is_from(grid.text)

  // An answer reaches nothing outside its phrase.
  claim are_runs_of(grid.text, result) and phrases.are_inside(result, phrase.span)

  // A doubt is left for review exactly if it has no answer.
  claim (any finding in result { finding.verdict is :review(_) })
    == (phrase.has_doubt() and said is none)

  claim match said?.outcome {
    none => result == phrase.findings
    some(:keep) => result.size == phrase.findings.size and every at, finding in phrase.findings {
      result[at].span == finding.span
        and if finding.verdict is :review(doubt) {
          result[at].verdict == :kept(doubt)
        } else {
          result[at].verdict == finding.verdict
        }
    }
    some(:replace(codes)) => result is [only] and only.span == phrase.span and match only.verdict {
      :decided(answer, written) => written == codes and @by_phrase.values().get(answer) == said
      :emptied_row(answer) => codes.size == 0 and @by_phrase.values().get(answer) == said
      else => false
    }
  }

  if phrase.first_doubt() is none { return phrase.findings }
  answer = @by_phrase.position(phrase.repaired()) else return phrase.findings
  match @by_phrase.value_at(answer).outcome {
    :keep => phrase.findings.map(finding => accepted(finding))
    :replace([]) if grid.is_whole_row(phrase.span) => [
      Finding { span: phrase.span, verdict: :emptied_row(answer) },
    ]
    :replace(codes) => [Finding { span: phrase.span, verdict: :decided(answer, codes) }]
  }
}

fn accepted(finding: Finding) -> Finding {
  :review(doubt) = finding.verdict else return finding
  Finding { span: finding.span, verdict: :kept(doubt) }
}
