// Numbers some sequences of Thai characters, and finds them in a text. It takes one step for each
// character that matches, however many sequences there are.
import ./thai { Code, char_bytes }

part proofs/trie

// A node stands for the characters on the path to it, and has a `number` if they're a sequence.
// `next` is by the character that follows them. It has `root` where no sequence goes on that way.
type Node { number: Size? = none, next: List<u32> = [] }

const root = 0

pub type Trie { nodes: List<Node>, paths: ProofOnly<List<List<Code>>> }
  claim are_paths_to(@nodes, @paths)

pub spec fn Trie.number_of(self, codes: [Code]) -> Size? { number_after(@nodes, codes) }

pub fn Trie.new() -> Trie {
  claim every codes: List<Code> { result.number_of(codes) is none }

  Trie { nodes: [Node {}], paths: proof_only([[]]) }
}

fn Trie.step(self, node: Size, code: Code) -> Size? {
  claim result == node_after(@nodes, node, code)

  next = try @nodes[node].next.get(code)
  if next == root { none } else { Size(next) }
}

pub fn Trie.add(edit self, codes: [Code], number: Size) {
  claim every other: List<Code> {
    @number_of(other) == if other == codes { number } else { (old self).number_of(other) }
  }

  var node: Size = root
  for at, code in codes {
    invariant node_of(@nodes, codes[..at]) == node
    invariant every other: List<Code> { @number_of(other) == (old self).number_of(other) }

    node = @step(node, code) else @branch(node, code)
  }

  spec before = @nodes
  @nodes[node].number = number
  prove every other: List<Code> {
    node_of(@nodes, other) == node_of(before, other)
      and if node_of(before, other) == node { other == codes }
  } by {
    a_node_has_one_path(before, @paths, other)
  }
}

fn Trie.branch(edit self, node: Size, code: Code) -> Size {
  proved require node < @nodes.size and node_after(@nodes, node, code) is none
  claim node_after(@nodes, node, code) == result
  claim every codes: List<Code> {
    @number_of(codes) == (old self).number_of(codes)
      and if node_of(old @nodes, codes) is some(known) { node_of(@nodes, codes) == known }
  } by {
    a_branch_moves_no_node(old @nodes, @nodes, node, code, codes)
  }

  fresh = @nodes.size
  @nodes[node].next.grow_to(Int(code) + 1, root)
  @nodes[node].next[code] = u32(fresh)
  @nodes.push(Node {})
  @paths = proof_only(@paths + [@paths[node] + [code]])
  fresh
}

// The sequence with that number runs from `start` up to `end`.
pub data Match { start: Size, end: Size, number: Size }

pub spec fn Trie.are_matches_in(self, codes: [Code], matches: [Match]) -> Bool {
  every found in matches {
    found.start < found.end <= codes.size
      and @number_of(codes[found.start..found.end]) == found.number
  }
}

pub spec fn has_match(matches: [Match], start: Int, end: Int) -> Bool {
  any found in matches { found.start == start and found.end == end }
}

// Every match, even those that overlap, in the order of their starts.
pub fn Trie.find_all(self, codes: [Code]) -> List<Match> {
  claim @are_matches_in(codes, result)
  claim every start in 0..codes.size {
    every end in start + 1..=codes.size {
      if @number_of(codes[start..end]) is not none { has_match(result, start, end) }
    }
  }

  var matches = List<Match>()
  for start in 0..codes.size {
    invariant every done in 0..start {
      every end in done + 1..=codes.size {
        if @number_of(codes[done..end]) is not none { has_match(matches, done, end) }
      }
    }

    spec earlier = matches
    var node: Size = root
    for at in start..codes.size {
      invariant node_of(@nodes, codes[start..at]) == node
      invariant every found in earlier { matches.has(found) }
      invariant @are_matches_in(codes, matches)
      invariant every end in start + 1..=at {
        if @number_of(codes[start..end]) is not none { has_match(matches, start, end) }
      }

      proof take_a_step(@nodes, codes, start, at)
      node = @step(node, codes[at]) else break
      if @nodes[node].number is some(number) { matches.push(Match { start, end: at + 1, number }) }
    }
  }

  matches
}

// The shortest sequence that starts at this byte of a text.
pub fn Trie.first_at(self, text: [u8], start: Int) -> Size? {
  claim if result is not none {
    any codes: List<Code> {
      thai.has_codes_at(text, start, codes) and @number_of(codes) == result
    }
  }

  claim every codes: List<Code> {
    if codes.size > 0 and thai.has_codes_at(text, start, codes) and @number_of(codes) is not none {
      result is not none
    }
  }

  var node: Size = root, at = start
  spec var path: [Code] = []
  while thai.code_at(text, at) is some(code) {
    invariant at == start + 3 * path.size
      and 3 * path.size <= text.size
      and (path.size == 0 or start >= 0)
    invariant has_walked(@nodes, text, start, path) and node_of(@nodes, path) == node

    proof walk_on(@nodes, text, start, path, code)
    spec path = path + [code]
    node = try @step(node, code)
    if @nodes[node].number is some(number) { return number }
    at += char_bytes
  }

  none
}
