// Makes the prefix codes that DEFLATE uses.

pub const max_bits = 15
pub type Length = Int where 0 <= it <= max_bits

// Its bits are in the order that they're written, from the lowest.
pub data Code { bits: u16, length: u8 }

data Node { weight: Int, id: Int }

// Returns each symbol's depth in a Huffman tree, or 0 if it isn't used. Of trees that weigh the
// same, the newest is joined first, and of symbols, the highest.
fn tree_depths(counts: [Int]) -> List<Int> {
  var leaves = List<Node>()
  for symbol, count in reverse counts {
    if count > 0 { leaves.push(Node { weight: count, id: symbol }) }
  }

  leaves.sort_by_int(leaf => leaf.weight)

  // Joined trees come out in order of weight, so both lists are only ever taken from the front.
  var trees = List<Node>(), parents = List.filled(counts.size + leaves.size, 0)
  var next_leaf = 0, next_tree = 0
  for id in counts.size..counts.size + leaves.size - 1 {
    var weight = 0
    for _ in 0..2 {
      takes_tree = next_leaf == leaves.size
        or (next_tree < trees.size and trees[next_tree].weight <= leaves[next_leaf].weight)
      lightest = if takes_tree { trees[next_tree] } else { leaves[next_leaf] }
      (next_tree, next_leaf) = (next_tree + Int(takes_tree), next_leaf + Int(not takes_tree))
      parents[lightest.id] = id
      weight += lightest.weight
    }

    var at = trees.size
    while at > next_tree and trees[at - 1].weight == weight { at -= 1 }
    trees.insert(at, Node { weight, id })
  }

  var depths = List.filled(parents.size, 0)
  for id, parent in reverse parents {
    if parent != 0 { depths[id] = depths[parent] + 1 }
  }

  depths.truncate(counts.size)
  depths
}

// Evens the counts out until no code is longer than the format allows.
fn code_lengths(take counts: List<Int>) -> List<Int> {
  loop {
    lengths = tree_depths(counts)
    if lengths.all(length => length <= max_bits) { return lengths }
    for edit count in counts { count = count.ceil_div(2) }
  }
}

pub inline fn Code.new(number: Int, length: Length) -> Code {
  Code { bits: u16(Int(u16(number).reverse_bits()) >> (16 - length)), length: u8(length) }
}

// Returns a code for each symbol. Shorter ones come first, and those of one length are in the order
// of their symbols.
pub fn codes_for(take counts: List<Int>) -> List<Code> {
  lengths = code_lengths(counts)
  var used = [0; max_bits + 1], next = [0; max_bits + 1]
  for length in lengths { used[length] += 1 }
  for length in 2..=max_bits { next[length] = 2 * (next[length - 1] + used[length - 1]) }
  lengths.map(length => {
    next[length] += 1
    Code(next[length] - 1, length)
  })
}
