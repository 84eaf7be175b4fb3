// Decides what to do with a cluster: a character and its marks, or several that a sequence joins.
import ./rules { Sequence, Rules }
import ./thai { Code }
import ./trie { Match }

part proofs/verdict

// The table gives the first two, and only a reviewer's answer gives the others. `answer` is that
// answer's position among them all.
pub type Verdict =
  | repair(Slip, List<Code>)
  | review(Doubt)
  | kept(Doubt)
  | decided(answer: Size, List<Code>)  // a whole phrase is replaced or dropped
  | emptied_row(answer: Size)          // a dropped phrase was all that its row had

// What the repaired file has in place of the typed characters, unless they stay.
pub spec fn Verdict.saved_form(self) -> [u8]? {
  match self {
    :repair(_, codes) | :decided(_, codes) => thai.encoded(codes)
    :emptied_row(_) => ['"', '"']
    :review(_) | :kept(_) => none
  }
}

// A blank line wouldn't be read as a listing.
const empty_row = `""`

pub fn Verdict.replacement(self) -> Text? {
  claim result?.bytes == @saved_form()

  match self {
    :repair(_, codes) | :decided(_, codes) => thai.encode(codes)
    :emptied_row(_) => empty_row
    :review(_) | :kept(_) => none
  }
}

pub fn Verdict.replacement_size(self) -> Int? {
  claim result == @saved_form()?.size

  match self {
    :repair(_, codes) | :decided(_, codes) => codes.size * thai.char_bytes
    :emptied_row(_) => empty_row.size
    :review(_) | :kept(_) => none
  }
}

// A cluster with several kinds of slip is reported as the first of them.
pub table Slip | reason: Str {
  lookalike    | "lookalike"
  doubled      | "doubled mark"
  misordered   | "misordered marks"
}

pub table Doubt  | reason: Str {
  two_tones      | "two different tone marks"
  stray_mark     | "mark with nothing to carry it"
  clashing_marks | "marks with no permitted order"
  lookalike      | "doubtful lookalike"
}

pub spec fn is_correct(rules: Rules, codes: [Code]) -> Bool {
  not carries_two_tones(rules, codes)
    and has_permitted_orders(rules, codes)
    and not has_sequence(rules, codes)
}

pub spec fn carries_two_tones(rules: Rules, codes: [Code]) -> Bool {
  any second in 0..codes.size {
    any first in 0..second { are_rival_tones(rules, codes, first, second) }
  }
}

// They're different tone marks, with only marks between them.
pub spec fn are_rival_tones(rules: Rules, codes: [Code], first: Int, second: Int) -> Bool {
  0 <= first < second < codes.size
    and 0x48 <= codes[first] <= 0x4b
    and 0x48 <= codes[second] <= 0x4b
    and codes[first] != codes[second]
    and has_only_marks(rules, codes, first + 1, second)
}

pub spec fn has_permitted_orders(rules: Rules, codes: [Code]) -> Bool {
  every at in 0..codes.size { is_in_place(rules, codes, at) }
}

// A mark isn't first, and is permitted after everything back to the character that carries it.
pub spec fn is_in_place(rules: Rules, codes: [Code], at: Int) -> Bool {
  if 0 <= at < codes.size and rules.is_mark(codes[at]) {
    at > 0 and every before in 0..at {
      if has_only_marks(rules, codes, before + 1, at) { rules.permits(codes[before], codes[at]) }
    }
  } else {
    true
  }
}

pub spec fn has_only_marks(rules: Rules, codes: [Code], from: Int, to: Int) -> Bool {
  every at in 0..codes.size {
    if from <= at < to { rules.is_mark(codes[at]) }
  }
}

pub spec fn has_sequence(rules: Rules, codes: [Code]) -> Bool {
  any at in 0..codes.size {
    any sequence in rules.sequences { has_at(codes, at, sequence.typed) }
  }
}

pub spec fn has_at(codes: [Code], at: Int, part: [Code]) -> Bool {
  0 <= at <= codes.size - part.size and codes[at..at + part.size] == part
}

pub spec fn has_anywhere(codes: [Code], part: [Code]) -> Bool {
  any at in 0..codes.size { has_at(codes, at, part) }
}

// Whether `after` is `before` with some of the table's lookalikes replaced, and nothing else
// changed.
pub spec fn is_replaced(rules: Rules, before: [Code], after: [Code]) -> Bool {
  decreases (before.size, 1)

  if before.size == 0 { return after.size == 0 }
  is_kept = after.last() == before.last()
    and is_replaced(rules, before[..before.size - 1], after[..after.size - 1])
  is_kept or any sequence in rules.sequences { ends_in_replacement(rules, before, after, sequence) }
}

pub spec fn ends_in_replacement(
  rules: Rules,
  before: [Code],
  after: [Code],
  sequence: Sequence,
) -> Bool {
  decreases (before.size, 0)

  sequence.meant is some(meant)
    and ends_in(before, sequence.typed)
    and ends_in(after, meant)
    and is_replaced(
      rules,
      before[..before.size - sequence.typed.size],
      after[..after.size - meant.size],
    )
}

spec fn ends_in(codes: [Code], end: [Code]) -> Bool {
  end.size <= codes.size and codes[codes.size - end.size..] == end
}

// A repair never guesses. Marks stay on their letters, before and after lookalikes are replaced.
pub spec fn is_faithful(rules: Rules, typed: [Code], repaired: [Code]) -> Bool {
  any tidied: List<Code> {
    any replaced: List<Code> {
      rules.have_same_marks(typed, tidied)
        and is_replaced(rules, tidied, replaced)
        and rules.have_same_marks(replaced, repaired)
    }
  }
}

// The steps of a repair, in order. Tidying can bring a lookalike together, and its replacement can
// be a mark that's out of place.
pub type Step = tidy | replace | tidy_again

const step_count = Step.all.size

// It's none if the step would have to guess.
pub inline fn Step.apply(self, rules: Rules, codes: [Code]) -> List<Code>? {
  match self {
    :tidy | :tidy_again => rules.tidy(codes)
    :replace => replace_lookalikes(rules, codes)
  }
}

// The cluster as it is after each step.
inline fn take_steps(rules: Rules, cluster: [Code]) -> [List<Code>; step_count]? {
  var forms = [List<Code>(); step_count]
  for at, step in Step.all {
    forms[at] = try step.apply(rules, if at == 0 { cluster } else { forms[at - 1][..] })
  }

  forms
}

// There's no verdict on a correct cluster.
pub fn judge(rules: Rules, cluster: [Code]) -> Verdict? {
  claim (result is none) == is_correct(rules, cluster)
  claim result is none | some(:repair(_, _) | :review(_))
  claim if carries_two_tones(rules, cluster) { result == :review(:two_tones) }
  claim if result is some(:repair(_, repaired)) { is_correct(rules, repaired) }
  claim if result is some(:repair(_, repaired)) { is_faithful(rules, cluster, repaired) }

  // A doubtful sequence is never repaired, and no lookalike passes for a lesser slip.
  claim if result is some(:repair(slip, _)) {
    every sequence in rules.sequences {
      if has_anywhere(cluster, sequence.typed) { sequence.meant is not none and slip is :lookalike }
    }
  }

  // Where there's no lookalike to replace, no character is lost or invented, and no mark moves to
  // another letter.
  claim if result is some(:repair(slip, repaired)) and slip is not :lookalike {
    rules.have_same_marks(cluster, repaired)
      and every code: Code { repaired.has(code) == cluster.has(code) }
  }

  fault = try find_fault(rules, cluster)
  if fault is :two_tones { return :review(fault) }

  some([tidied, .., repaired]) = take_steps(rules, cluster) else return :review(:lookalike)
  if find_fault(rules, repaired) is some(doubt) { return :review(doubt) }

  // Tidying can break a sequence up, and then there's no telling what was meant.
  kept = rules.find_sequences(tidied)
  if loses_sequence(rules, cluster, kept) { return :review(:lookalike) }

  if not kept.is_empty() { return :repair(:lookalike, repaired) }
  :repair(if repaired.size < cluster.size { :doubled } else { :misordered }, repaired)
}

pub spec fn is_judged(rules: Rules, cluster: [Code], outcome: Verdict?) -> Bool {
  cluster.size <= Size.max_items()
    and judge(rules, cluster) returns _
    and judge(rules, cluster) == outcome
}

pub proof fn a_repair_needs_no_second_one(rules: Rules, cluster: [Code]) {
  claim if judge(rules, cluster) is some(:repair(_, repaired)) { judge(rules, repaired) is none }
}

pub proof fn part_of_correct_text_is_correct(rules: Rules, codes: [Code], from: Int, to: Int) {
  require is_correct(rules, codes), 0 <= from < to <= codes.size, not rules.is_mark(codes[from])
  claim is_correct(rules, codes[from..to])

  spec part = codes[from..to]

  prove every at in 0..part.size {
    every sequence in rules.sequences { not has_at(part, at, sequence.typed) }
  }
}

// What's wrong with the characters as they stand, if anything.
fn find_fault(rules: Rules, codes: [Code]) -> Doubt? {
  claim (result is none) == is_correct(rules, codes)
  claim if carries_two_tones(rules, codes) { result == :two_tones }

  if has_two_tones(rules, codes) { return :two_tones }
  if find_misplaced_mark(rules, codes) is some(doubt) { return doubt }
  if contains_sequence(rules, codes) { :lookalike } else { none }
}

fn find_misplaced_mark(rules: Rules, codes: [Code]) -> Doubt? {
  claim (result is none) == has_permitted_orders(rules, codes)

  var carrier_at = 0
  for at, code in codes {
    invariant at == 0 or (carrier_at < at and not rules.is_mark(codes[carrier_at]))
    invariant has_only_marks(rules, codes, carrier_at + 1, at)

    if not rules.is_mark(code) {
      carrier_at = at
    } else if at == 0 or not rules.permits(codes[carrier_at], code) {
      return :stray_mark
    } else if codes[carrier_at + 1..at].any(mark => not rules.permits(mark, code)) {
      return :clashing_marks
    }
  }

  none
}

pub fn contains_sequence(rules: Rules, codes: [Code]) -> Bool {
  claim result == has_sequence(rules, codes)

  not rules.find_sequences(codes).is_empty()
}

fn loses_sequence(rules: Rules, cluster: [Code], kept: [Match]) -> Bool {
  rules.find_sequences(cluster).any(typed => not kept.any(found => found.number == typed.number))
}

// Whether one run of marks has two different tone marks.
fn has_two_tones(rules: Rules, codes: [Code]) -> Bool {
  claim result == carries_two_tones(rules, codes)

  var tone_at: Size? = none
  for at, code in codes {
    invariant if tone_at is some(last) {
      last < at and thai.is_tone(codes[last]) and has_only_marks(rules, codes, last + 1, at)
    }

    invariant every first in 0..at {
      if thai.is_tone(codes[first]) and has_only_marks(rules, codes, first + 1, at) {
        tone_at is some(last) and codes[last] == codes[first]
      }
    }

    if thai.is_tone(code) {
      if tone_at is some(last) and codes[last] != code { return true }

      tone_at = at
    } else if not rules.is_mark(code) {
      tone_at = none
    }
  }

  false
}

// It's none if a sequence is doubtful, or if two overlap, as in เเเ, so that either may be meant.
fn replace_lookalikes(rules: Rules, codes: [Code]) -> List<Code>? {
  claim if result is some(replaced) { is_replaced(rules, codes, replaced) }
  claim if not has_sequence(rules, codes) { result == codes }
  claim if result is not none {
    every sequence in rules.sequences {
      if has_anywhere(codes, sequence.typed) { sequence.meant is not none }
    }
  }

  var replaced = List<Code>(), done = 0
  matches = rules.find_sequences(codes)
  for at, found in matches {
    // What's written so far stands for the characters before `done`.
    invariant 0 <= done <= codes.size and is_replaced(rules, codes[..done], replaced)
    invariant every earlier in matches[..at] { rules.sequences[earlier.number].meant is not none }

    if found.start < done { return none }
    proof keep_codes(rules, codes[..done], replaced, codes[done..found.start])
    replaced.extend(codes[done..found.start])
    replaced.extend(try rules.sequences[found.number].meant)
    done = found.end
  }

  proof keep_codes(rules, codes[..done], replaced, codes[done..])
  replaced.extend(codes[done..])
  replaced
}
