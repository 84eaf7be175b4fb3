part of trie

spec fn node_after(nodes: [Node], node: Int, code: Code) -> Size? {
  next = try (try nodes.get(node)).next.get(code)
  if next == root { none } else { Size(next) }
}

spec fn node_of(nodes: [Node], codes: [Code]) -> Size? {
  last = codes.last() else return root
  node_after(nodes, try node_of(nodes, codes[..codes.size - 1]), last)
}

spec fn number_after(nodes: [Node], codes: [Code]) -> Size? {
  (try nodes.get(try node_of(nodes, codes))).number
}

// There's only one path to each node.
spec fn are_paths_to(nodes: [Node], paths: [List<Code>]) -> Bool {
  nodes.size > 0
    and paths.size == nodes.size
    and paths[root].size == 0
    and every node in 0..nodes.size {
      every code: Code {
        if node_after(nodes, node, code) is some(next) {
          next < nodes.size and paths[next] == paths[node] + [code]
        }
      }
    }
}

proof fn a_node_has_one_path(nodes: [Node], paths: [List<Code>], codes: [Code]) {
  require are_paths_to(nodes, paths)
  claim if node_of(nodes, codes) is some(node) { node < nodes.size and paths[node] == codes }

  if codes.size > 0 { a_node_has_one_path(nodes, paths, codes[..codes.size - 1]) }
}

// `after` has one more node, which is blank and follows `from`.
spec fn is_branched(before: [Node], after: [Node], from: Int, by_code: Code) -> Bool {
  0 <= from < before.size
    and after.size == before.size + 1
    and after[before.size].number is none
    and (every at, node in before { after[at].number == node.number })
    and every node in 0..after.size {
      every code: Code {
        (if node_after(before, node, code) is some(next) { next < before.size })
          and if node == from and code == by_code {
            node_after(before, node, code) is none
              and node_after(after, node, code) is some(next)
              and next == before.size
          } else {
            node_after(after, node, code) == node_after(before, node, code)
          }
      }
    }
}

proof fn a_branch_moves_no_node(
  before: [Node],
  after: [Node],
  from: Int,
  code: Code,
  codes: [Code],
) {
  require is_branched(before, after, from, code)
  claim if node_of(before, codes) is some(node) {
    node < before.size and node_of(after, codes) == node
  } else {
    if node_of(after, codes) is some(node) { node == before.size }
  }

  if codes.size > 0 {
    a_branch_moves_no_node(before, after, from, code, codes[..codes.size - 1])
  }
}

proof fn a_dead_end_is_final(nodes: [Node], codes: [Code], size: Int) {
  require 0 <= size <= codes.size, node_of(nodes, codes[..size]) is none
  claim node_of(nodes, codes) is none

  if size < codes.size { a_dead_end_is_final(nodes, codes[..codes.size - 1], size) }
}

proof fn take_a_step(nodes: [Node], codes: [Code], start: Int, at: Int) {
  require 0 <= start <= at < codes.size
  claim if node_of(nodes, codes[start..at]) is some(node) {
    node_of(nodes, codes[start..at + 1]) == node_after(nodes, node, codes[at])
  }

  claim every end in at + 1..=codes.size {
    if node_of(nodes, codes[start..at + 1]) is none { node_of(nodes, codes[start..end]) is none }
  }
}

// The text has this path at `start`, and any sequence there is longer.
spec fn has_walked(nodes: [Node], text: [u8], start: Int, path: [Code]) -> Bool {
  thai.has_codes_at(text, start, path) and every codes: List<Code> {
    if 0 < codes.size <= path.size and thai.has_codes_at(text, start, codes) {
      number_after(nodes, codes) is none
    }
  }
}

proof fn walk_on(nodes: [Node], text: [u8], start: Int, path: [Code], code: Code) {
  spec longer = path + [code]

  require has_walked(nodes, text, start, path), thai.char_at(text, start + 3 * path.size) == code

  claim thai.has_codes_at(text, start, longer)
  claim if node_of(nodes, path) is some(node) {
    node_of(nodes, longer) == node_after(nodes, node, code)
  }

  claim if number_after(nodes, longer) is none { has_walked(nodes, text, start, longer) }
  claim every codes: List<Code> {
    if node_of(nodes, longer) is none
        and codes.size > path.size
        and thai.has_codes_at(text, start, codes) {
      node_of(nodes, codes) is none
    }
  } by {
    a_dead_end_is_final(nodes, codes, longer.size)
  }
}
