// A phrase is a whole unbroken run of Thai characters. It's what a reviewer is asked about.
import ./clusters { Span }
import ./findings { Finding, write_repaired }
import ./thai { char_bytes }
import ./verdict { Doubt }

// `span` is its place in `text`, and `findings` are those inside it.
pub data Phrase { text: [u8], span: Span, findings: [Finding] }

// The phrases that have any of a text's findings, in order.
pub fn around(text: [u8], findings: [Finding]) -> List<Phrase> {
  var phrases = List<Phrase>(), next: Size = 0
  while next < findings.size {
    first = next
    span = run_at(text, findings[first].span.start)
    next += 1
    while next < findings.size and findings[next].span.start < span.end { next += 1 }
    phrases.push(Phrase { text, span, findings: findings[first..next] })
  }

  phrases
}

// A text that's all Thai is one phrase.
pub fn whole(text: [u8], findings: [Finding]) -> Phrase {
  Phrase { text, span: Span { start: 0, end: text.size }, findings }
}

// The run of the Thai character that starts at `at`.
fn run_at(text: [u8], at: Size) -> Span {
  var start = at, end = at + char_bytes
  while thai.code_at(text, start - char_bytes) is not none { start -= char_bytes }
  while thai.code_at(text, end) is not none { end += char_bytes }
  Span { start, end }
}

// The first cluster that needs review, and why.
pub fn Phrase.first_doubt(self) -> (Span, Doubt)? {
  for finding in @findings {
    if finding.verdict is :review(doubt) { return (finding.span, doubt) }
  }

  none
}

// Phrases are compared in this form, with their clear repairs made.
pub fn Phrase.repaired(self) -> List<u8> {
  var repaired = List<u8>()
  write_repaired(edit repaired, @text, @span, @findings)
  repaired
}
