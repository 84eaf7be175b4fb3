// A plain character-by-character check of standard Thai, which uses none of the program's code and
// doesn't read the table. It knows the spellings that a consonant's marks can have, and searches
// them for a repair.

// A slip's offset in bytes, its characters, and its repair, which is none if it needs review.
pub data Slip { at: Int, typed: Text, repaired: Text? }

const am = '\u{e33}'
const nikhahit = '\u{e4d}'

const spellings: List<Text> = all_spellings()

fn all_spellings() -> List<Text> {
  var found: List<Text> = [
    "\u{e47}",
    "\u{e4e}",
    "\u{e4c}",
    "\u{e34}\u{e4c}",
    "\u{e38}\u{e4c}",
    "\u{e4d}",
    "\u{e38}\u{e4d}",
  ]
  for tone in ["", "\u{e48}", "\u{e49}", "\u{e4a}", "\u{e4b}"] {
    found.push(tone)
    found.push("{tone}{am}")
    for vowel in "\u{e31}\u{e34}\u{e35}\u{e36}\u{e37}\u{e38}\u{e39}\u{e3a}".chars {
      found.push("{vowel}{tone}")
    }
  }

  found
}

fn is_thai(c: Char) -> Bool { c is '\u{e00}'..='\u{e7f}' }
fn is_consonant(c: Char) -> Bool { c is 'ก'..='ฮ' and c is not 'ฤ' | 'ฦ' }

fn is_mark(c: Char) -> Bool {
  c is '\u{e31}' | '\u{e33}'..='\u{e3a}' | '\u{e47}'..='\u{e4e}'
}

fn continues_cluster(cluster: Str, c: Char) -> Bool {
  previous = cluster.char_list().last() else return false
  (is_thai(previous) and is_mark(c))
    or (c == 'า' and (previous is 'ฤ' | 'ฦ' or ends_in_circle(cluster)))
    or (c == 'เ' and previous == 'เ')
}

// Whether its last marks have a nikhahit or a sara am, as typed or once a nikhahit and its last
// sara aa have become sara am. They never do in a cluster that has a doubtful sequence.
fn ends_in_circle(cluster: Str) -> Bool {
  var runs = cluster.split_text("า").map(run => run.char_list())
  last = runs.pop() else panic("a split has a part")
  if last.has(nikhahit) or last.has(am) { return true }
  is_doubtful =
    runs.any(run => run.has(am)) or ["ฤา", "ฦา", "เเเ"].any(sequence => cluster.contains(sequence))
  runs.last() is some(run) and run.has(nikhahit) and not is_doubtful
}

fn text_of(chars: [Char]) -> Text { chars.map(c => "{c}").join("") }

// A cluster is correct if it's a character with a spelling of marks.
fn is_correct(cluster: Str) -> Bool {
  lookalikes = ["เเ", "{nikhahit}า", "{am}า", "ฤา", "ฦา"]
  if lookalikes.any(lookalike => cluster.contains(lookalike)) { return false }
  chars = cluster.char_list()
  if is_mark(chars[0]) { return false }
  marks = chars[1..]
  marks.is_empty() or (is_consonant(chars[0]) and spellings.has(text_of(marks)))
}

fn repair(cluster: Str) -> Text? {
  if cluster == "เเ" { return "แ" }
  chars = cluster.char_list()
  if not is_consonant(chars[0]) { return none }

  // Each run of marks ends at a sara aa or at the end, and so each but the last has a sara aa.
  runs = text_of(chars[1..]).split_text("า").map(run => Set.of(run.char_list()))
  var marks = Set<Char>(), sara_aa_count = 0
  for index, run in runs {
    if sara_aa_count > 0 and not run.is_empty() { return none }
    has_sara_aa = index < runs.size - 1
    if run.has(am) and has_sara_aa { return none }
    makes_am = run.has(nikhahit) and (has_sara_aa or run.has(am))
    for mark in run {
      marks.add(if mark == nikhahit and makes_am { am } else { mark })
    }

    if has_sara_aa and not makes_am { sara_aa_count += 1 }
  }

  spelling = try spellings.first_where(each_one => Set.of(each_one.char_list()) == marks)
  mended = "{chars[0]}{spelling}{"า".repeat(sara_aa_count)}"
  if is_correct(mended) { mended } else { none }
}

pub fn slips_in(text: Str) -> List<Slip> {
  var clusters = List<Text>()
  for c in text.chars {
    if not continues_cluster(clusters.last() else "", c) { clusters.push("") }
    clusters[clusters.size - 1].push_char(c)
  }

  var slips = List<Slip>(), at = 0
  for cluster in clusters {
    if not is_correct(cluster) {
      slips.push(Slip { at, typed: cluster, repaired: repair(cluster) })
    }

    at += cluster.size
  }

  slips
}

pub fn repaired(text: Str) -> Text {
  var bytes = copy text.bytes
  for slip in reverse slips_in(text) {
    if slip.repaired is some(mended) {
      bytes = concat([bytes[..slip.at], mended, bytes[slip.at + slip.typed.size..]])
    }
  }

  bytes.utf8_lossy()
}
