import sim
import ./findings { Checker, Finding }
import ./samples { any_codes, any_line_for, any_table, key_names, keys, standard_table, with_line }
import ./spans { Span }
import ./verdict

// A plain version for any table, which keeps each cluster of a whole phrase in a list of its own.
// `steps` has the phrase as it was at each step of its repair.
type Plain { rules: Rules, steps: List<List<Code>> = [] }
type Part { typed: List<Code>, now: List<Code> }

fn is_at(codes: [Code], at: Int, sequence: [Code]) -> Bool {
  at >= 0 and codes[at..].first_items(sequence.size) == sequence
}

fn Plain.runs_across(self, codes: [Code], at: Size) -> Bool {
  @rules.is_mark(codes[at]) or @rules.sequences.any(sequence => {
    for back in 1..sequence.typed.size {
      if is_at(codes, at - back, sequence.typed) { return true }
    }

    false
  })
}

// A doubtful sequence, or two that overlap, leave it as it is.
fn Plain.replaced(self, codes: [Code]) -> List<Code> {
  var replaced = List<Code>(), done = 0
  for at, code in codes {
    for sequence in @rules.sequences {
      if not is_at(codes, at, sequence.typed) { continue }
      if at < done { return codes }
      replaced.extend(sequence.meant else return codes)
      done = at + sequence.typed.size
    }

    if at >= done { replaced.push(code) }
  }

  replaced
}

fn joined_where(parts: [Part], is_joined: fn(Size) -> Bool) -> List<Part> {
  var joined = List<Part>(), at: Size = 0
  for part in parts {
    if at == 0 or not is_joined(at) { joined.push(Part { typed: [], now: [] }) }
    edit last = joined[joined.size - 1]
    last.typed.extend(part.typed)
    last.now.extend(part.now)
    at += part.now.size
  }

  joined
}

fn Plain.follow_repair(edit self, phrase: [Code]) -> List<Part> {
  var parts = phrase.map(code => Part { typed: [code], now: [code] })
  for step in ["type", "tidy", "replace", "tidy"] {
    for edit part in parts {
      if step == "tidy" { part.now = @rules.tidy(part.now) }
      if step == "replace" { part.now = @replaced(part.now) }
    }

    now = parts.flat_map(part => part.now)
    parts = joined_where(parts, at => @runs_across(now, at))
    @steps.push(now)
  }

  parts
}

// What's saved has its doubts as they were typed, and the next run follows the repair of that.
fn Plain.check(edit self, phrase: [Code]) -> List<Finding> {
  var parts = @follow_repair(phrase), count = 0
  while parts.size != count {
    count = parts.size
    for edit part in parts {
      part.now = if verdict.judge(@rules, part.typed) is some(:repair(_, codes)) {
        codes
      } else {
        part.typed
      }
    }

    again = @follow_repair(parts.flat_map(part => part.now))
    is_inside = again.flat_map(part => List.filled_by(part.typed.size, at => at > 0))
    parts = joined_where(parts, at => is_inside[at])
  }

  var found = List<Finding>(), start: Size = 0
  for part in parts {
    span = Span { start, end: start + part.typed.size * thai.char_bytes }
    if verdict.judge(@rules, part.typed) is some(judged) {
      found.push(Finding { span, verdict: judged })
    }

    start = span.end
  }

  found
}

// Each test draws from a few of these, so that one line's replacement often completes another line.
fn any_alphabet() -> List<Code> {
  all = thai.decode(keys("ก น ม เ แ า i ek tho nikhahit am"))
  List.filled_by(3 + Sim.below(5), at => if at == 0 { all[0] } else { sim.one_of(all) })
}

test "with any table, neighbors are one cluster just where a sequence runs across them" (
  _run: u16,
) {
  alphabet = any_alphabet()
  var plain = Plain { rules: rules.parse(any_table(alphabet, 4)) }
  checker = Checker(plain.rules)
  for _ in 0..40 {
    phrase = any_codes(alphabet, 12)
    expect checker.check(thai.encode(phrase)) == plain.check(phrase)
  }
}

test "a line changes nothing in a phrase that never has its sequence" (_run: u16) {
  alphabet = any_alphabet()
  (table_text, sequence) = (any_table(alphabet, 4), any_codes(alphabet, 4))
  var plain = Plain { rules: rules.parse(table_text) }
  without = Checker(plain.rules)
  longer = Checker(rules.parse(with_line(table_text, any_line_for(sequence, alphabet))))
  for _ in 0..40 {
    phrase = any_codes(alphabet, 12)
    plain.steps.clear()
    _ = plain.check(phrase)
    if plain.steps.any(step => thai.encode(step).contains(thai.encode(sequence))) { continue }
    expect longer.check(thai.encode(phrase)) == without.check(thai.encode(phrase))
  }
}

// A phrase's clusters, with some more lines in the standard table. Both are written as keys.
fn split_by(lines: Str, typed: Str) -> Text {
  var table_text = copy standard_table
  for line in lines.split(';').filter(line => not line.is_empty()) {
    sides = line.split('>').map(side => thai.code_points(thai.decode(keys(side))))
    table_text.add(
      "{if sides.size == 1 { "doubtful" } else { "lookalike" }} {sides.join(" -> ")}\n"
    )
  }

  codes = thai.decode(keys(typed))
  split(rules.parse(table_text), codes)
    .map(cluster => key_names(thai.encode(codes[cluster.start..cluster.end])))
    .join(", ")
}

test split_by {
  "", "ป ek ek า tho ต"                  => "ป ek ek, า tho, ต"
  "", "น nikhahit tho า ก"               => "น nikhahit tho า, ก"
  "", "น nikhahit tho า า า"             => "น nikhahit tho า า, า"
  "", "เ เ เ ก"                          => "เ เ เ, ก"

  // A replacement that's a mark belongs to the character before it.
  "ๅ > am", "น tho ๅ ก"                  => "น tho ๅ, ก"

  // Both repairs are made at once, so the phrase never has this sequence.
  "แ ก nikhahit", "เ เ ก nikhahit า"     => "เ เ, ก nikhahit า"

  // The saved text would have it, since the doubt stays as typed. So would the next run, as it
  // sorts.
  "แ ก ek", "เ เ ก ek ii tho"            => "เ เ ก ek ii tho"
  "แ ก i nikhahit", "เ เ ก nikhahit i า" => "เ เ ก nikhahit i า"

  // Each repair that's held back leaves the sequence for the one before it to complete.
  "แ ก เ", "เ เ น เ เ ก เ เ ก เ เ เ"     => "เ เ, น, เ เ ก เ เ ก เ เ เ"
}

test "clusters are joined if the next run would find a different doubt" {
  lines = "ก ek > ข ek; ข ek ก ek; แ ม ek"
  typed = "ก ek ก ek ii เ เ ม ek ii tho"
  expect split_by(lines, typed) == "ก ek ก ek ii, เ เ ม ek ii tho"
  expect split_by("{lines}; ii ek แ ม ek", typed) == typed
}

test "however a table's lines interact, a second run finds just the first one's doubts" (
  _run: u16,
) {
  alphabet = any_alphabet()
  table_rules = rules.parse(any_table(alphabet, 4))
  for _ in 0..40 {
    phrase = any_codes(alphabet, 12)
    saved = Saved(phrase, split(table_rules, phrase))
    expect flawed(split(table_rules, saved.codes)) == flawed(saved.clusters)
  }
}
