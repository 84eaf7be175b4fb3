// Decides what to do with a cluster: a character and its marks, with any lookalike around them.
import ./rules { Rules }
import ./thai { Code }

pub type Verdict = repair(Slip, List<Code>) | review(Doubt)

// A cluster with several kinds of slip is reported as the first of them.
pub table Slip | reason: Str {
  lookalike    | "lookalike"
  doubled      | "doubled mark"
  misordered   | "misordered marks"
}

pub table Doubt  | reason: Str {
  two_tones      | "two different tone marks"
  stray_mark     | "mark with nothing to carry it"
  clashing_marks | "marks with no permitted order"
  lookalike      | "doubtful lookalike"
}

// There's no verdict on a correct cluster.
pub fn judge(rules: Rules, cluster: [Code]) -> Verdict? {
  fault = try find_fault(rules, cluster)
  if fault is :two_tones { return :review(fault) }

  // Tidying can bring a lookalike together, and its replacement can be a mark that's out of place.
  tidied = rules.tidy(cluster)
  replaced = replace_lookalikes(rules, tidied) else return :review(:lookalike)
  repaired = rules.tidy(replaced)
  if find_fault(rules, repaired) is some(doubt) { return :review(doubt) }

  if replaced != tidied { return :repair(:lookalike, repaired) }
  :repair(if repaired.size < cluster.size { :doubled } else { :misordered }, repaired)
}

// What's wrong with the characters as they stand, if anything.
fn find_fault(rules: Rules, codes: [Code]) -> Doubt? {
  if has_two_tones(rules, codes) { return :two_tones }

  var carrier_at = 0
  for at, code in codes {
    if not rules.is_mark(code) {
      carrier_at = at
    } else if at == 0 or not rules.permits(codes[carrier_at], code) {
      return :stray_mark
    } else if codes[carrier_at + 1..at].any(mark => not rules.permits(mark, code)) {
      return :clashing_marks
    }
  }

  for at in 0..codes.size {
    if rules.lookalikes.any(lookalike => is_typed_at(lookalike.typed, codes, at)) {
      return :lookalike
    }
  }

  none
}

// Whether one run of marks has two different tone marks.
fn has_two_tones(rules: Rules, codes: [Code]) -> Bool {
  var carried: Code? = none
  for code in codes {
    if thai.is_tone(code) {
      if carried is some(tone) and tone != code { return true }
      carried = code
    } else if not rules.is_mark(code) {
      carried = none
    }
  }

  false
}

fn is_typed_at(typed: [Code], codes: [Code], at: Size) -> Bool {
  at + typed.size <= codes.size and codes[at..at + typed.size] == typed
}

// It's none if a lookalike is doubtful, or if two overlap, as in เเเ, so that either may be meant.
fn replace_lookalikes(rules: Rules, codes: [Code]) -> List<Code>? {
  var replaced = List<Code>(), done = 0
  for at in 0..codes.size {
    for lookalike in rules.lookalikes {
      if not is_typed_at(lookalike.typed, codes, at) { continue }
      if at < done { return none }
      replaced.extend(codes[done..at])
      replaced.extend(try lookalike.meant)
      done = at + lookalike.typed.size
    }
  }

  replaced.extend(codes[done..])
  replaced
}
