// The sheet that asks a reviewer about each different phrase that needs review.
import ./audit { Audit }
import ./display
import ./documents { Document }
import ./findings { Checker }
import ./phrases { Phrase }
import ./suggestions
import ./thai { Code }
import ./verdict { Doubt }

const heading_row = "\u{feff}phrase,answer,suggestions,count,line,column,reason,text\n"

// All but `count` are from the phrase's first review. `excerpt` is packed.
type Question { count: Int, line: Int, column: Size, doubt: Doubt, excerpt: List<u8> }

// The phrases are in the order of their first reviews.
pub type Questions { by_phrase: Map<List<Code>, Question> }

pub fn Questions.new() -> Questions { Questions { by_phrase: Map() } }

pub spec fn Questions.asks_about(self, phrase: [Code]) -> Bool { @by_phrase.has(phrase) }

// No list in a running program is longer than `max_items`.
spec fn is_doubt_in(asked: [Code], found: [Phrase]) -> Bool {
  any phrase in found {
    form = phrase.compared_form()
    phrase.has_doubt() and form.size <= Size.max_items() and thai.decode(form) == asked
  }
}

pub fn Questions.about(audit: Audit) -> Questions {
  // It asks about each phrase that has something left for review, and about no other.
  claim every asked: List<Code> {
    result.asks_about(asked) == any flawed in audit.flawed {
      is_doubt_in(asked, phrases.around(audit.text, flawed.findings))
    }
  }

  var by_phrase = Map<List<Code>, Question>()
  for flawed in audit.flawed {
    cell = flawed.cell
    for phrase in phrases.around(audit.text, flawed.findings) {
      (span, doubt) = phrase.first_doubt() else continue
      edit question = by_phrase.get_or_insert_by(thai.decode(phrase.repaired()), () => {
        var excerpt = List<u8>()
        display.pack_excerpt(edit excerpt, audit.text, cell.span, span)

        // The copy has no spare room.
        Question {
          count: 0,
          line: cell.line,
          column: cell.column,
          doubt,
          excerpt: copy excerpt[..],
        }
      })

      question.count += 1
    }
  }

  Questions { by_phrase }
}

// Adds the questions about a later part of the file.
pub fn Questions.append(edit self, take later: Questions) {
  claim every phrase: List<Code> {
    @asks_about(phrase) == ((old self).asks_about(phrase) or (old later).asks_about(phrase))
  }

  for (phrase, question) in take later.by_phrase.into_list() {
    if edit @by_phrase.get(phrase) is some(first) {
      first.count += question.count
    } else {
      @by_phrase.put(phrase, question)
    }
  }
}

// The questions in the sheet's order, with the commonest first.
pub type Ranking { rows: List<(List<Code>, Question)> }

pub fn Questions.into_ranking(take self) -> Ranking {
  claim every phrase: List<Code> {
    (any row in result.rows { row.0 == phrase }) == (old self).asks_about(phrase)
  }

  var rows = (take @by_phrase).into_list()
  rows.sort_by_int(((_, question)) => -question.count)
  Ranking { rows }
}

// `columns` are the headings of the chosen columns.
pub data Sheet { checker: read Checker, columns: [Text], questions: read Ranking }

const rows_per_part = 512

pub Sheet is Document {
  fn part_count(self) -> Size { @questions.rows.size / rows_per_part + 1 }

  fn add_part(self, edit out: List<u8>, part: Size) {
    if part == 0 { out.extend(heading_row) }
    for (phrase, question) in @questions.rows[part * rows_per_part..].first_items(rows_per_part) {
      out.extend(display.escaped_row([
        thai.encode(phrase),
        "",
        suggestions.numbered(suggestions.suggest(@checker, phrase)),
        "{question.count}",
        "{question.line}",
        @columns[question.column],
        question.doubt.reason,
        display.printable(question.excerpt),
      ]))
    }
  }
}
