// Finds where a run of Thai can be cut into clusters. A cut is the position of the next character.
import ./rules { Rules }
import ./thai { Code }
import ./verdict { Step }

// A cluster may start here, since it's neither at a mark nor inside one of the table's sequences.
pub spec fn may_cut(rules: Rules, codes: [Code], at: Int) -> Bool {
  0 < at < codes.size and not rules.is_mark(codes[at]) and not is_in_sequence(rules, codes, at)
}

pub spec fn is_in_sequence(rules: Rules, codes: [Code], at: Int) -> Bool {
  any start in 0..at {
    any sequence in rules.sequences {
      verdict.has_at(codes, start, sequence.typed) and at < start + sequence.typed.size
    }
  }
}

pub spec fn are_cuts_of(rules: Rules, codes: [Code], cuts: [Size]) -> Bool {
  every cut in cuts { may_cut(rules, codes, cut) }
}

// The cuts that may be made as it's typed, and still may after every step of its repair.
pub fn lasting_cuts(rules: Rules, codes: [Code]) -> List<Size> {
  claim are_cuts_of(rules, codes, result)

  var cuts = List<Size>()
  for at in 1..codes.size {
    invariant every cut in cuts { 0 < cut < codes.size and not rules.is_mark(codes[cut]) }

    if not rules.is_mark(codes[at]) { cuts.push(at) }
  }

  // Most slips have no neighbor to join, or no sequence that could join one.
  if cuts.is_empty() or not meets_sequence(rules, codes) { return cuts }

  var repair = PartialRepair { codes, cuts: cuts.map(at => MovingCut { typed: at, now: at }) }
  repair.join_neighbors(rules)
  for step in Step.all { repair.take_step(rules, step) }
  repair.cuts.map(cut => cut.typed)
}

fn meets_sequence(rules: Rules, codes: [Code]) -> Bool {
  verdict.contains_sequence(rules, codes) or verdict.contains_sequence(rules, rules.tidy(codes))
}

// Some characters, partway through their repair.
type PartialRepair { codes: List<Code>, cuts: List<MovingCut> }

// Where a cut is in the characters as typed, and in them as they are now.
type MovingCut { typed: Size, now: Size }

// A cluster that can't take the step stays as it is.
fn PartialRepair.take_step(edit self, rules: Rules, step: Step) {
  claim every cut in @cuts {
    any earlier in old @cuts { earlier.typed == cut.typed }
  }

  if @cuts.is_empty() { return }
  var changed = List<Code>(), start: Size = 0
  changed.reserve(@codes.size)
  for edit cut in @cuts {
    cluster = @codes[start..cut.now]
    changed.append(step.apply(rules, cluster) else cluster)
    start = replace(edit cut.now, changed.size)
  }

  last = @codes[start..]
  changed.append(step.apply(rules, last) else last)
  @codes = changed
  @join_neighbors(rules)
}

// Removes the cuts that are before a mark, or inside one of the table's sequences.
fn PartialRepair.join_neighbors(edit self, rules: Rules) {
  claim every cut: MovingCut {
    @cuts.has(cut)
      == ((old @cuts).has(cut)
        and cut.now < @codes.size
        and not rules.is_mark(@codes[cut.now])
        and not is_in_sequence(rules, @codes, cut.now))
  }

  var is_joined = @codes.map(code => rules.is_mark(code))
  matches = rules.find_sequences(@codes)
  for index, found in matches {
    invariant is_joined.size == @codes.size and every at, code in @codes {
      is_joined[at]
        == (rules.is_mark(code) or any done in matches[..index] { done.start < at < done.end })
    }

    for at in found.start + 1..found.end { is_joined[at] = true }
  }

  @cuts.retain(cut => not is_joined[cut.now])
}
