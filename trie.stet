// Files phrases word by word, so that those with the same opening words are followed together.

part proofs/trie

import ./terms { Term, all_fit }
import ./words { Word }

// The node of no words, where every phrase begins.
const root: Size = 0

// A node stands for the opening terms of some phrases, and leads to a node for each next term.
type Node {
  after_word: Map<List<u8>, Size> = Map(),
  after_stem: Map<List<u8>, Size> = Map(),
  stem_sizes: List<Size> = [],
  // No stem starts with a lower byte. So Korean phrases cost a Latin or Cyrillic word no lookups.
  lowest_stem_byte: u8 = 0xff,
  // The last chapter of any phrase that ends here. If none does, every reader has reached it.
  chapter: Int = Int.min_value(),
}
  claim every stem: List<u8> {
    if @after_stem.has(stem) {
      @stem_sizes.has(stem.size) and stem.size > 0 and stem[0] >= @lowest_stem_byte
    }
  }

// `paths` has the terms that each node stands for, and `parents` has the node that leads to it.
pub type Trie {
  nodes: List<Node>,
  paths: ProofOnly<List<List<Term>>>,
  parents: ProofOnly<List<Size>>,
  pub readonly filed: ProofOnly<List<Filed>>,
}
  claim @nodes.size > 0, @paths.size == @nodes.size, @parents.size == @nodes.size
  claim @paths[root].size == 0
  claim every node in 1..@nodes.size { has_parent(@nodes, @paths, @parents, node) }
  claim every node in 0..@nodes.size { knows_children(@nodes, @paths, @parents, node) }
  claim every phrase in @filed { has_node(@nodes, @paths, phrase) }
  claim every node in 0..@nodes.size { has_phrase(@filed, @paths[node], @nodes[node].chapter) }

// The latest words of a text, from byte `start` on, fit this node's terms.
pub data Partial { node: Size, start: Size }

// A phrase that has been added.
pub spec data Filed { terms: List<Term>, chapter: Int }

pub fn Trie.new() -> Trie {
  claim result.filed.size == 0

  Trie {
    nodes: [Node {}],
    paths: proof_only([[]]),
    parents: proof_only([root]),
    filed: proof_only([]),
  }
}

pub fn Trie.add(edit self, phrase: [Term], chapter: Int) {
  claim @filed == old @filed + [Filed { terms: phrase, chapter }]

  var node = root
  for i, term in phrase {
    invariant node < @nodes.size, @paths[node] == phrase[..i], @grew_from(old self)

    node = @nodes[node].child(term) else @add_child(node, term)
  }

  @nodes[node].chapter = max(@nodes[node].chapter, chapter)
  @filed = proof_only(@filed + [Filed { terms: phrase, chapter }])
}

fn Node.child(self, term: Term) -> Size? {
  if term.is_stem { @after_stem.get(term.letters) } else { @after_word.get(term.letters) }
}

fn Trie.add_child(edit self, parent: Size, term: Term) -> Size {
  proved require parent < @nodes.size, @nodes[parent].child(term) is none
  claim @grew_from(old self), result < @nodes.size, @paths[result] == @paths[parent] + [term]

  child = @nodes.size
  @nodes[parent].link(term, child)
  @nodes.push(Node {})
  @paths = proof_only(@paths + [@paths[parent] + [term]])
  @parents = proof_only(@parents + [parent])
  child
}

fn Node.link(edit self, term: Term, child: Size) {
  claim @chapter == old @chapter
  claim every other: Term {
    @child(other) == if other == term { child } else { (old self).child(other) }
  }

  if term.is_stem {
    @after_stem[term.letters] = child
    @stem_sizes.push_unique(term.letters.size)
    @lowest_stem_byte = min(@lowest_stem_byte, term.letters[0])
  } else {
    @after_word[term.letters] = child
  }
}

// Given the partial matches before a word, puts those after it in `longer`. Returns whether the
// word opens one.
pub inline fn Trie.advance(
  self,
  partials: [Partial],
  word: Word,
  edit longer: List<Partial>,
) -> Bool {
  claim @advances(partials, word, longer)

  longer.clear()
  @follow(Partial { node: root, start: word.start }, word.letters, edit longer)
  is_opening = not longer.is_empty()
  for partial in partials { @follow(partial, word.letters, edit longer) }

  is_opening
}

// Adds each way that a partial match can go on with this word.
inline fn Trie.follow(self, partial: Partial, word: [u8], edit longer: List<Partial>) {
  claim every next: Partial {
    longer.has(next) == ((old longer).has(next) or @leads_to(partial, word, next))
  }

  from = @nodes[partial.node]
  prove from.child(Term { letters: word, is_stem: false }) == from.after_word.get(word)
  if from.after_word.get(word) is some(node) { longer.push(Partial { ..partial, node }) }
  if word[0] < from.lowest_stem_byte { return }
  for i, size in from.stem_sizes {
    invariant every next: Partial {
      longer.has(next)
        == ((old longer).has(next)
          or (@leads_to(partial, word, next) and @is_tried(next.node, from.stem_sizes[..i])))
    }

    if size <= word.size and from.after_stem.get(word[..size]) is some(node) {
      prove from.child(Term { letters: word[..size], is_stem: true }) == node
      longer.push(Partial { ..partial, node })
    }
  }
}

// Returns whether a phrase from a chapter after `reached` ends at this node.
pub fn Trie.is_spoiler(self, node: Size, reached: Int) -> Bool {
  claim result == @ends_spoiler(node, reached)

  @nodes[node].chapter > reached
}
