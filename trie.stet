// Files phrases word by word, so that those with the same opening words are followed together.

import ./terms { Term }

// The node of no words, where every phrase begins.
pub const root: Size = 0

// A node stands for the opening terms of some phrases, and leads to a node for each next term.
type Node {
  after_word: Map<List<u8>, Size> = Map(),
  after_stem: Map<List<u8>, Size> = Map(),
  stem_sizes: List<Size> = [],
  // The last chapter of any phrase that ends here. If none does, every reader has reached it.
  chapter: Int = Int.min_value(),
}

pub type Trie { nodes: List<Node> }

// The latest words of a text, from byte `start` on, fit this node's terms.
pub data Partial { node: Size, start: Size }

pub fn Trie.new() -> Trie { Trie { nodes: [Node {}] } }

pub fn Trie.add(edit self, phrase: [Term], chapter: Int) {
  var node = root
  for term in phrase { node = @nodes[node].child(term) else @add_child(node, term) }

  @nodes[node].chapter = max(@nodes[node].chapter, chapter)
}

fn Node.child(self, term: Term) -> Size? {
  if term.is_stem { @after_stem.get(term.letters) } else { @after_word.get(term.letters) }
}

fn Trie.add_child(edit self, parent: Size, term: Term) -> Size {
  child = @nodes.size
  @nodes[parent].link(term, child)
  @nodes.push(Node {})
  child
}

fn Node.link(edit self, term: Term, child: Size) {
  if term.is_stem {
    @after_stem[term.letters] = child
    @stem_sizes.push_unique(term.letters.size)
  } else {
    @after_word[term.letters] = child
  }
}

// Adds each way that a partial match can go on with this word.
pub inline fn Trie.follow(self, partial: Partial, word: [u8], edit longer: List<Partial>) {
  from = @nodes[partial.node]
  if from.after_word.get(word) is some(node) { longer.push(Partial { ..partial, node }) }
  for size in from.stem_sizes {
    if size <= word.size and from.after_stem.get(word[..size]) is some(node) {
      longer.push(Partial { ..partial, node })
    }
  }
}

// Returns whether a phrase from a chapter after `reached` ends at this node.
pub fn Trie.is_spoiler(self, node: Size, reached: Int) -> Bool { @nodes[node].chapter > reached }
