// The company's table of character classes, permitted orders and sequences.
import ./thai { Code, block_size }
import ./trie { Match, Trie }

part proofs/rules

// A sequence is either a *lookalike*, which is typed in place of `meant`, or is *doubtful*, and has
// no `meant`.
pub data Sequence { typed: Spelling, meant: Spelling? }
pub type Spelling = List<Code> where it.size > 0

pub data TableError { line: Int?, message: Text }

type Class { name: Text, members: List<Code>, is_mark: Bool }

spec fn are_disjoint(classes: [Class]) -> Bool {
  every second in 0..classes.size {
    every first in 0..second {
      every code in classes[second].members { not classes[first].members.has(code) }
    }
  }
}

spec fn keeps_tones_together(classes: [Class]) -> Bool {
  are_disjoint(classes) and any class in classes {
    class.is_mark and every tone in 0x48..=0x4b { class.members.has(Code(tone)) }
  }
}

pub type Rules {
  // A mark's rank is its class's position in the table. Other characters have none.
  ranks: [Size?; block_size],
  // By a character, and then a mark that comes after it.
  permitted: [[Bool; block_size]; block_size],
  pub readonly sequences: List<Sequence>,
  // What's typed for each sequence, numbered by its position.
  index: Trie,
}
  claim is_index_of(@sequences, @index)

  // Whatever the table says, all that sits on a consonant is a mark, so no letter comes between
  // two of a consonant's tone marks.
  claim every code: Code {
    if thai.sits_on_consonant(code) { @ranks[code] is not none }
  }

  // Nor may one tone mark follow another.
  claim every tone: Code {
    if 0x48 <= tone <= 0x4b {
      every other in 0x48..=0x4b { not @permitted[other][tone] }
    }
  }

pub fn Rules.is_mark(self, code: Code) -> Bool { @ranks[code] is not none }

// A mark has to be permitted after the character that carries it, and after each mark between them.
pub fn Rules.permits(self, before: Code, mark: Code) -> Bool { @permitted[before][mark] }

// Each place where a sequence is typed, in order. A match's number is its position in `sequences`.
pub fn Rules.find_sequences(self, codes: [Code]) -> List<Match> {
  claim every found in result {
    found.start < found.end <= codes.size
      and found.number < @sequences.size
      and codes[found.start..found.end] == @sequences[found.number].typed
  }

  claim every number, sequence in @sequences {
    every at in 0..=codes.size - sequence.typed.size {
      if codes[at..at + sequence.typed.size] == sequence.typed {
        any found in result { found.start == at and found.number == number }
      }
    }
  }

  @index.find_all(codes)
}

pub spec fn Rules.has_sequence_at(self, text: [u8], at: Int) -> Bool {
  any sequence in @sequences { thai.has_codes_at(text, at, sequence.typed) }
}

pub fn Rules.is_sequence_start(self, text: [u8], at: Int) -> Bool {
  claim result == @has_sequence_at(text, at)

  @index.first_at(text, at) is not none
}

// Whether both have the same letters in the same order, and each letter has the same set of marks.
// A *letter* is any character that isn't a mark.
pub spec fn Rules.have_same_marks(self, typed: [Code], tidied: [Code]) -> Bool {
  @letters(tidied) == @letters(typed) and every letter in 0..=typed.size {
    every mark: Code {
      @marks_on(tidied, letter).has(mark) == @marks_on(typed, letter).has(mark)
    }
  }
}

pub spec fn Rules.letters(self, codes: [Code]) -> [Code] {
  codes.filter(code => not @is_mark(code))
}

// The marks that come after exactly that many letters.
pub spec fn Rules.marks_on(self, codes: [Code], letter: Int) -> [Code] {
  claim if letter > @letters(codes).size { result.size == 0 }

  last = codes.last() else return []
  before = codes[..codes.size - 1]
  is_on_it = @is_mark(last) and @letters(before).size == letter
  @marks_on(before, letter) + if is_on_it { [last] } else { [] }
}

// Drops the repeats from each run of marks, and puts the rest in the order of their classes.
pub fn Rules.tidy(self, codes: [Code]) -> List<Code> {
  claim every code: Code { result.has(code) == codes.has(code) }
  claim @have_same_marks(codes, result)

  var tidied = List<Code>(), run_start = 0
  tidied.reserve(codes.size)
  for at, code in codes {
    invariant 0 <= run_start <= tidied.size
    invariant every mark in tidied[run_start..] { @is_mark(mark) }
    invariant @letters(tidied) == @letters(codes[..at])
    invariant every letter in 0..=codes.size {
      every mark: Code {
        @marks_on(tidied, letter).has(mark) == @marks_on(codes[..at], letter).has(mark)
      }
    }

    spec before = tidied
    prove codes[..at + 1][..at] == codes[..at]
    prove tidied == tidied[..run_start] + tidied[run_start..]
    proof run_is_on_the_last_letter(self, tidied[..run_start], tidied[run_start..])
    if @ranks[code] is some(rank) {
      run = tidied[run_start..]
      if run.has(code) { continue }
      place = run.find_where(mark => @ranks[mark] is some(other) and other > rank) else run.size
      tidied.insert(run_start + place, code)
      prove tidied == before[..run_start] + tidied[run_start..]
      prove every mark: Code {
        tidied[run_start..].has(mark) == (mark == code or before[run_start..].has(mark))
      }

      proof run_is_on_the_last_letter(self, before[..run_start], tidied[run_start..])
    } else {
      tidied.push(code)
      prove tidied[..before.size] == before
      run_start = tidied.size
    }
  }

  tidied
}

pub proof fn tidying_keeps_the_ends(rules: Rules, before: [Code], after: [Code]) {
  require rules.have_same_marks(before, after), before.size > 0
  claim after.size > 0
  claim if rules.is_mark(before[0]) { rules.is_mark(after[0]) } else { after[0] == before[0] }
  claim if rules.is_mark(before[before.size - 1]) {
    rules.is_mark(after[after.size - 1])
  } else {
    after.last() == before.last()
  }

  describe_the_ends(rules, before)
  describe_the_ends(rules, after)
  both_or_neither_have_marks(rules, before, after, 0)
}

pub fn parse(text: Str) -> Rules {
  lines = text.trim_prefix("\u{feff}").lines().map(line => line.cut('#').0.words().list())

  // The other lines depend on the classes, so those are read first.
  var classes = List<Class>()
  for index, words in lines {
    if words is ["class" | "marks", ..] {
      class = parse_class(words, classes) catch e { fail e.at_line(index + 1) }
      classes.push(class)
    }
  }

  var rules = rules_for(classes)
  for index, words in lines {
    rules.add_line(words, classes) catch e { fail e.at_line(index + 1) }
  }

  rules
}

fn mistake(message: Str) -> TableError { TableError { line: none, message } }

fn TableError.at_line(self, line: Int) -> TableError { TableError { line, message: @message } }

fn parse_class(words: [Str], earlier: [Class]) -> Class {
  claim if succeeds {
    every class in earlier {
      every code in result.members { not class.members.has(code) }
    }
  }

  [keyword, name, _, ..] = words else fail mistake("expected a name and its characters")
  if earlier.any(class => class.name == name) { fail mistake("there's already a class {name}") }

  var members = List<Code>()
  for word in words[2..] {
    (from, to) = word.cut('-')
    (first, last) = (parse_code(from), parse_code(to else from))
    if first > last { fail mistake("the range {word} runs backward") }
    for code in first..=last { members.push_unique(code) }
  }

  for class in earlier {
    if members.first_where(code => class.members.has(code)) is some(code) {
      fail mistake("{thai.code_points([code])} is already in the class {class.name}")
    }
  }

  Class { name, members, is_mark: keyword == "marks" }
}

fn parse_code(word: Str) -> Code {
  thai.parse_code_point(word)
    else fail mistake("expected a character from U+0E00 to U+0E7F, and found \"{word}\"")
}

// No class may follow itself, so with the tone marks in one class, no table permits two of them.
fn rules_for(classes: [Class]) -> Rules {
  proved require are_disjoint(classes)
  claim if succeeds { keeps_tones_together(classes) }

  if not classes.any(class => class.is_mark and thai.tones.all(tone => class.members.has(tone))) {
    fail mistake("the tone marks U+0E48-U+0E4B have to be in one class of marks")
  }

  var ranks: [Size?; block_size] = [none; block_size]
  for rank, class in classes {
    if class.is_mark {
      for code in class.members { ranks[code] = rank }
    }
  }

  letters = thai.nonspacing_marks.filter(code => ranks[code] is none)
  if not letters.is_empty() {
    fail mistake("these sit on a consonant, and have to be marks: {thai.code_points(letters)}")
  }

  Rules { ranks, permitted: [[false; block_size]; block_size], sequences: [], index: Trie() }
}

fn Rules.add_line(edit self, words: [Str], classes: [Class]) {
  proved require keeps_tones_together(classes)

  match words {
    [] | ["class" | "marks", ..] => {}
    ["order", mark, "after", _, ..] => for before in words[3..] { @permit(classes, before, mark) }
    ["order", ..] => fail mistake("expected order MARKS after CLASS...")
    ["lookalike", ..] => {
      arrow = words.find("->") else fail mistake("expected lookalike TYPED... -> MEANT...")
      @add_sequence(parse_spelling(words[1..arrow]), parse_spelling(words[arrow + 1..]))
    }
    ["doubtful", ..] => @add_sequence(parse_spelling(words[1..]), none)
    else => fail mistake("expected class, marks, order, lookalike or doubtful")
  }
}

fn Rules.permit(edit self, classes: [Class], before_name: Str, mark_name: Str) {
  proved require keeps_tones_together(classes)

  (before, mark) = (find_class(classes, before_name), find_class(classes, mark_name))
  if not classes[mark].is_mark { fail mistake("{mark_name} isn't a class of marks") }

  // This leaves a set of marks at most one permitted order, which is the one that `tidy` gives.
  if classes[before].is_mark and before >= mark {
    fail mistake("{mark_name} can only follow marks that are declared above it")
  }

  for previous in classes[before].members {
    for code in classes[mark].members { @permitted[previous][code] = true }
  }
}

fn find_class(classes: [Class], name: Str) -> Size {
  classes.find_where(class => class.name == name) else fail mistake("there's no class {name}")
}

fn parse_spelling(words: [Str]) -> Spelling {
  if words.is_empty() { fail mistake("expected at least one character") }
  words.map(word => parse_code(word))
}

fn Rules.add_sequence(edit self, typed: Spelling, meant: Spelling?) {
  // Lookalikes are replaced in tidied text, where any other spelling would never be found.
  tidied = @tidy(typed)
  if tidied != typed {
    fail mistake("write its marks once each and in order, as {thai.code_points(tidied)}")
  }

  if @find_sequences(typed).any(found => found.end - found.start == typed.size) {
    fail mistake("it's listed already")
  }

  @index.add(typed, @sequences.size)
  @sequences.push(Sequence { typed, meant })
}
