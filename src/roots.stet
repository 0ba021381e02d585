// Lets a glossary find the names that a stem would start, as 横浜 does 横浜市中区. The top of
// short_names.stet says what kinds, roots and stems are.

import ./hierarchy { Node }
import ./names

// What a viewer might put after a short name, to say what kind of place it is.
const kinds: List<Text> = ["都", "道", "府", "県", "市", "区", "町", "村"]

// Returns each place once for each root of its name, with that root in place of the name.
//
// A glossary only matches whole names, but it's quick, and it already allows for regions in front
// and for characters that read alike. So to ask whether a stem starts another place's name, make a
// second glossary of these stand-ins, and ask that whether the stem could mean one of them.
pub fn stand_ins(nodes: [Node]) -> List<Node> {
  claim are_stand_ins(result, nodes)

  nodes.flat_map(node => roots_of(node.name).map(name => Node { ..node, name }))
}

// Returns all that comes before each kind of place in a name, so 横浜市中区 has 横浜 and 横浜市中.
// 町田市 has an empty root too, which counts once a region is in front of it.
fn roots_of(name: Str) -> List<Text> {
  claim every root in result { is_root_of(root, name) }
  claim every root: Text {
    if is_root_of(root, name) {
      any each in result { each == root }
    }
  }

  var roots = List<Text>()
  for at in 0..name.size {
    invariant every done in 0..at {
      if name.is_boundary(done) and is_kind(name[done..].first_chars(1)) {
        any root in roots { root.bytes == name.bytes[..done] }
      }
    }

    if name.is_boundary(at) and kinds.has(names.reading_key(name[at..].first_chars(1))) {
      roots.push(name[..at])
    }
  }

  roots
}

// Whether a character reads as one of the eight that say what kind of place a name is.
spec fn is_kind(character: Str) -> Bool {
  opaque

  names.reading_key(character) is "都" | "道" | "府" | "県" | "市" | "区" | "町" | "村"
}

// Whether a name starts with this root and then a kind of place, as 横浜市中区 does with 横浜.
pub spec fn is_root_of(root: [u8], name: Str) -> Bool {
  opaque

  any at in 0..name.size {
    name.is_boundary(at) and root == name.bytes[..at] and is_kind(name[at..].first_chars(1))
  }
}

// Whether a stem reads as a root of the name of a place with other towns than these.
pub spec fn starts_another_name(stem: Str, towns: [Int], nodes: [Node]) -> Bool {
  opaque

  any node in nodes {
    node.towns != towns and any root: Text {
      is_root_of(root, node.name) and names.reads_as(stem, root, node.outer_names)
    }
  }
}

// Whether there's a stand-in for each root of each place's name, and nothing else.
pub spec fn are_stand_ins(others: [Node], nodes: [Node]) -> Bool {
  opaque

  (every other in others {
    any node in nodes { stands_in_for(other, node) }
  })
    and every node in nodes {
      every root: Text {
        if is_root_of(root, node.name) {
          any other in others { other.name == root and stands_in_for(other, node) }
        }
      }
    }
}

spec fn stands_in_for(other: Node, node: Node) -> Bool {
  is_root_of(other.name, node.name)
    and other.towns == node.towns
    and other.outer_names == node.outer_names
}
