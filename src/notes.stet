// The report can't be printed until the repaired file is saved, so each finding is first kept as a
// packed note, which is about a quarter of the size of its row.
import ./audit { Audit }
import ./display { pack_excerpt }
import ./packed
import ./thai { Code }

// The report shows these names.
pub type Action = repair | review | kept | decided

pub data Note {
  line: Int,
  column: Size,
  action: Action,
  reason: Size,    // which slip was repaired, which doubt was found, or which answer decided it
  typed: [u8],     // codes
  repaired: [u8],  // codes
  excerpt: [u8],   // packed text
}

// Notes come in pages, so that a piece with very many needn't have all its rows made at once.
pub type Page { notes: List<u8> }

pub fn take_notes(audit: Audit) -> List<Page> {
  var pages = List<Page>(), notes = List<u8>(), shown = List<u8>()
  for flawed in audit.flawed {
    for finding in flawed.findings {
      (action, reason, repaired) = match finding.verdict {
        :repair(slip, codes) => (Action.repair, Int(slip), codes[..])
        :review(doubt) => (Action.review, Int(doubt), no_codes)
        :kept(doubt) => (Action.kept, Int(doubt), no_codes)
        :decided(answer, codes) => (Action.decided, answer, codes[..])
        :emptied_row(answer) => (Action.decided, answer, no_codes)
      }

      packed.put_number(edit notes, flawed.cell.line)
      packed.put_number(edit notes, flawed.cell.column)
      packed.put_number(edit notes, Int(action))
      packed.put_number(edit notes, reason)
      put_codes(edit notes, thai.decode(audit.text[finding.span.start..finding.span.end]))
      put_codes(edit notes, repaired)
      shown.clear()
      pack_excerpt(edit shown, audit.text, flawed.cell.span, finding.span)
      packed.put_bytes(edit notes, shown)
      if notes.size >= page_bytes { end_page(edit pages, edit notes) }
    }
  }

  if not notes.is_empty() { end_page(edit pages, edit notes) }
  pages
}

const page_bytes = 8000

fn end_page(edit pages: List<Page>, edit notes: List<u8>) {
  pages.push(Page { notes: copy notes[..] })  // The copy has no spare room.
  notes.clear()
}

const no_codes: [Code] = []

fn put_codes(edit notes: List<u8>, codes: [Code]) {
  packed.put_number(edit notes, codes.size)
  for code in codes { notes.push(code) }
}

pub fn Page.visit(self, visit: fn(Note)) {
  var at = 0
  while at < @notes.size {
    line = packed.read_number(@notes, edit at)
    column = packed.read_number(@notes, edit at)
    action = Action.all[packed.read_number(@notes, edit at)]
    reason = packed.read_number(@notes, edit at)
    typed = packed.read_bytes(@notes, edit at)
    repaired = packed.read_bytes(@notes, edit at)
    excerpt = packed.read_bytes(@notes, edit at)
    visit(Note { line, column, action, reason, typed, repaired, excerpt })
  }
}
