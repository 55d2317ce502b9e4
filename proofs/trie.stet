part of trie

// This node's path is its parent's and one more term, and its parent leads to it by that term.
spec fn has_parent(nodes: [Node], paths: [List<Term>], parents: [Size], node: Int) -> Bool {
  parent = parents[node]
  term = paths[node].last() else return false
  parent < node
    and paths[node] == paths[parent] + [term]
    and nodes[parent].child(term) is some(child)
    and child == node
}

// Each of this node's links is to a child of its own, whose path ends with the link's term.
spec fn knows_children(nodes: [Node], paths: [List<Term>], parents: [Size], node: Int) -> Bool {
  every term: Term {
    if nodes[node].child(term) is some(child) {
      0 < child < nodes.size and parents[child] == node and paths[child].last() == term
    }
  }
}

spec fn has_node(nodes: [Node], paths: [List<Term>], phrase: Filed) -> Bool {
  any node in 0..nodes.size {
    paths[node] == phrase.terms and nodes[node].chapter >= phrase.chapter
  }
}

spec fn has_phrase(filed: [Filed], path: [Term], chapter: Int) -> Bool {
  chapter == Int.min_value()
    or any phrase in filed { phrase.terms == path and phrase.chapter == chapter }
}

// Only nodes where no phrase ends have been added.
spec fn Trie.grew_from(self, before: Trie) -> Bool {
  @filed == before.filed and before.nodes.size <= @nodes.size and every node in 0..@nodes.size {
    if node < before.nodes.size {
      @paths[node] == before.paths[node] and @nodes[node].chapter == before.nodes[node].chapter
    } else {
      @nodes[node].chapter == Int.min_value()
    }
  }
}

spec fn Trie.last_term(self, node: Int) -> Term? {
  if 0 < node < @nodes.size { @paths[node].last() } else { none }
}

spec fn Trie.leads_to(self, partial: Partial, word: [u8], next: Partial) -> Bool {
  term = @last_term(next.node) else return false
  term.fits(word) and @parents[next.node] == partial.node and next.start == partial.start
}

spec fn Trie.is_tried(self, node: Int, sizes: [Size]) -> Bool {
  term = @last_term(node) else return false
  not term.is_stem or any size in sizes { size == term.letters.size }
}

pub spec fn Trie.advances(self, partials: [Partial], word: Word, longer: [Partial]) -> Bool {
  every next: Partial {
    longer.has(next)
      == (@leads_to(Partial { node: root, start: word.start }, word.letters, next)
        or any partial in partials { @leads_to(partial, word.letters, next) })
  }
}

pub spec fn Trie.ends_spoiler(self, node: Size, reached: Int) -> Bool {
  node < @nodes.size and @nodes[node].chapter > reached
}

pub spec fn Trie.is_partial(self, partial: Partial, written: [Word], end: Int) -> Bool {
  path = @paths.get(partial.node) else return false
  first = end - path.size
  first < end and all_fit(path, written, first, end) and written[first].start == partial.start
}

// These are all of the partial matches once `end` words have been read.
pub spec fn Trie.are_partials(self, partials: [Partial], written: [Word], end: Int) -> Bool {
  every partial: Partial { partials.has(partial) == @is_partial(partial, written, end) }
}

pub proof fn partials_go_on(
  trie: Trie,
  partials: [Partial],
  written: [Word],
  end: Int,
  longer: [Partial],
) {
  require 0 <= end < written.size, trie.are_partials(partials, written, end)
  require trie.advances(partials, written[end], longer)
  claim trie.are_partials(longer, written, end + 1)

  prove every next: Partial { longer.has(next) == trie.is_partial(next, written, end + 1) } by {
    partial_goes_on(trie, partials, written, end, longer, next)
  }
}

proof fn partial_goes_on(
  trie: Trie,
  partials: [Partial],
  written: [Word],
  end: Int,
  longer: [Partial],
  next: Partial,
) {
  require 0 <= end < written.size, trie.are_partials(partials, written, end)
  require trie.advances(partials, written[end], longer)
  claim longer.has(next) == trie.is_partial(next, written, end + 1)

  if trie.last_term(next.node) is some(term) {
    shorter = Partial { node: trie.parents[next.node], start: next.start }
    path = trie.paths[shorter.node]
    one_more_term(path, term, written, end - path.size, end)
  }
}

proof fn one_more_term(path: [Term], term: Term, written: [Word], first: Int, end: Int) {
  require 0 <= end < written.size
  claim all_fit(path + [term], written, first, end + 1)
    == (all_fit(path, written, first, end) and term.fits(written[end].letters))
}

// The words from `first` up to `end` match a phrase from a chapter after `reached`.
pub spec fn Trie.has_match(self, written: [Word], first: Int, end: Int, reached: Int) -> Bool {
  0 <= first < end <= written.size and any phrase in @filed {
    phrase.chapter > reached and all_fit(phrase.terms, written, first, end)
  }
}

pub proof fn match_has_partial(
  trie: Trie,
  partials: [Partial],
  written: [Word],
  first: Int,
  end: Int,
  reached: Int,
) {
  require trie.are_partials(partials, written, end), trie.has_match(written, first, end, reached)
  claim any partial in partials {
    trie.ends_spoiler(partial.node, reached) and partial.start == written[first].start
  }

  prove every node in 0..trie.nodes.size {
    if all_fit(trie.paths[node], written, first, end) {
      partials.has(Partial { node, start: written[first].start })
    }
  }
}

pub proof fn partial_has_match(
  trie: Trie,
  written: [Word],
  partial: Partial,
  end: Int,
  reached: Int,
) {
  require trie.is_partial(partial, written, end), trie.ends_spoiler(partial.node, reached)
  require reached >= Int.min_value()
  claim any first in 0..end {
    trie.has_match(written, first, end, reached) and partial.start == written[first].start
  }
}
