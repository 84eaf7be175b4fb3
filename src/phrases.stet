// A phrase is a whole unbroken run of Thai characters. It's what a reviewer is asked about.
import ./findings { Finding, are_runs_of, with_repairs, write_repaired }
import ./spans { Span }
import ./thai { char_bytes }
import ./verdict { Doubt }

// `span` is its place in `text`, and `findings` are those inside it.
pub data Phrase { text: [u8], span: Span, findings: [Finding] }

// It's a run of Thai that has no Thai on either side.
pub spec fn is_phrase(text: [u8], span: Span) -> Bool {
  thai.is_run(text, span.start, span.end)
    and thai.char_at(text, span.start - 3) is none
    and thai.char_at(text, span.end) is none
}

pub spec fn are_inside(findings: [Finding], span: Span) -> Bool {
  every finding in findings {
    span.start <= finding.span.start and finding.span.end <= span.end
  }
}

pub spec fn Phrase.is_from(self, text: [u8]) -> Bool {
  @text == text
    and is_phrase(text, @span)
    and are_runs_of(text, @findings)
    and are_inside(@findings, @span)
}

pub spec fn are_apart(phrases: [Phrase]) -> Bool {
  every later, phrase in phrases {
    every earlier in 0..later { phrases[earlier].span.end <= phrase.span.start }
  }
}

// The phrases that have any of a text's findings, in order.
pub fn around(text: [u8], findings: [Finding]) -> List<Phrase> {
  proved require are_runs_of(text, findings)
  claim are_apart(result) and every phrase in result { phrase.is_from(text) }
  claim result.flat_map(phrase => phrase.findings) == findings

  var phrases = List<Phrase>(), next: Size = 0
  while next < findings.size {
    invariant are_apart(phrases) and every phrase in phrases { phrase.is_from(text) }
    invariant next == findings.size
      or every phrase in phrases { phrase.span.end <= findings[next].span.start }

    first = next
    span = run_at(text, findings[first].span.start)
    next += 1
    while next < findings.size and findings[next].span.start < span.end { next += 1 }
    prove every finding in findings[first..next] { finding.span.end <= span.end }

    prove every earlier in phrases { earlier.span.end <= span.start } by {
      a_run_is_inside_or_outside(text, earlier.span, span)
    }

    phrases.push(Phrase { text, span, findings: findings[first..next] })
  }

  phrases
}

// A text that's all Thai is one phrase.
pub fn whole(text: [u8], findings: [Finding]) -> Phrase {
  Phrase { text, span: Span { start: 0, end: text.size }, findings }
}

// The run of the Thai character that starts at `at`.
fn run_at(text: [u8], at: Size) -> Span {
  proved require thai.char_at(text, at) is not none
  claim is_phrase(text, result) and result.start <= at < result.end

  var start = at, end = at + char_bytes
  while thai.code_at(text, start - char_bytes) is not none { start -= char_bytes }

  while thai.code_at(text, end) is not none {
    invariant at < end and thai.is_run(text, start, end)

    end += char_bytes
  }

  Span { start, end }
}

pub spec fn Phrase.has_doubt(self) -> Bool {
  any finding in @findings { finding.verdict is :review(_) }
}

// The first cluster that needs review, and why.
pub fn Phrase.first_doubt(self) -> (Span, Doubt)? {
  claim (result is not none) == @has_doubt()

  for finding in @findings {
    if finding.verdict is :review(doubt) { return (finding.span, doubt) }
  }

  none
}

// Phrases are compared in this form, with their clear repairs made.
pub spec fn Phrase.compared_form(self) -> [u8] {
  so_far = with_repairs(@text[..min(@span.end, @text.size)], @findings)
  so_far[min(@span.start, so_far.size)..]
}

pub fn Phrase.repaired(self) -> List<u8> {
  claim result == @compared_form()

  var repaired = List<u8>()
  write_repaired(edit repaired, @text, @span, @findings)
  repaired
}

proof fn a_run_is_inside_or_outside(text: [u8], phrase: Span, run: Span) {
  require is_phrase(text, phrase), thai.is_run(text, run.start, run.end)
  claim run.end <= phrase.end or phrase.end <= run.start
}
