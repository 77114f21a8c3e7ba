// Hashes that tell subtrees apart. They only guide the pairing, so a collision could make a change
// list longer, but not wrong.
import splitmix
import xxh
import ./document { Document }

pub fn with_text(hash: u64, text: Str) -> u64 { xxh.xxh64(text, splitmix.mix(hash)) }
pub fn with_hash(hash: u64, other: u64) -> u64 { splitmix.mix(splitmix.mix(hash) +% other) }

// Returns a hash of each element's subtree. It leaves out the element's own tail.
pub fn digests_of(tree: Document) -> List<u64> {
  var digests = List.filled(tree.size(), u64(0))
  for id, element in reverse tree.elements {
    // A sum doesn't depend on the attributes' order, which a replay doesn't keep.
    var hash: u64 = 0
    for name, value in element.content.attributes {
      hash = hash +% with_text(with_text(0, name), value)
    }

    hash = with_text(with_text(hash, element.content.name), element.content.text)
    for child in element.children {
      hash = with_text(with_hash(hash, digests[child]), tree.content(child).tail)
    }

    digests[id] = hash
  }

  digests
}
