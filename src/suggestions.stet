// What a doubtful phrase may have been meant to say. Only a reviewer chooses among these.
import ./findings { Checker }
import ./phrases
import ./thai { Code, char_bytes }

const max_cluster_chars = 8

// The spellings with no doubt that are one edit from a phrase, in code point order. The phrase has
// had its clear repairs.
pub fn suggest(checker: Checker, phrase: [Code]) -> List<List<Code>> {
  [doubt] = checker.check(thai.encode(phrase)) else return []
  (start, end) = (doubt.span.start / char_bytes, doubt.span.end / char_bytes)
  if end - start > max_cluster_chars { return [] }

  var edited = List<List<Code>>()
  for at in start..end {
    if not checker.is_mark(phrase[at]) { continue }
    others = phrase[start..end].filter(code => code != phrase[at])
    edited.push_unique(phrase[..start] + others + phrase[end..])
    if doubt.verdict == :review(:stray_mark) {
      if at > 0 { edited.push_unique(swapped(phrase, at - 1, at)) }
      if at + 1 < phrase.size { edited.push_unique(swapped(phrase, at, at + 1)) }
    }
  }

  var found = edited.filter_map(codes => repaired_if_clear(checker, codes))
  found.sort()
  found.dedup()
  found
}

fn swapped(codes: [Code], first: Size, second: Size) -> List<Code> {
  var changed = copy codes
  changed.swap(first, second)
  changed
}

fn repaired_if_clear(checker: Checker, codes: [Code]) -> List<Code>? {
  text = thai.encode(codes)
  found = checker.check(text)
  phrase = phrases.whole(text, found)
  if phrase.first_doubt() is none { thai.decode(phrase.repaired()) } else { none }
}

// The `suggestions` cell of a sheet, such as "1 บ่าน 2 บ้าน".
pub fn numbered(suggestions: [List<Code>]) -> Text {
  var entries = List<Text>()
  for index, codes in suggestions {
    entries.push("{index + 1} {if codes.is_empty() { "drop" } else { thai.encode(codes) }}")
  }

  entries.join(" ")
}

// The entry with that number in such a cell. A person may have edited the cell, so it's none unless
// the number is there once, with one word between it and the next number.
pub fn entry(cell: Str, number: Int) -> Str? {
  words = cell.words().list()
  numbers = words.map(word => word.parse_digits(10))
  at = try numbers.find(number)
  if numbers[at + 1..].has(number) { return none }
  if numbers[at + 1..] is [none] | [none, some(_), ..] { words[at + 1] } else { none }
}
