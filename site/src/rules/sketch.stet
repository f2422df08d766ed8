// A set of words boiled down to 64 bits, with one bit set for each word. Two long collections have
// millions of pairs of sentences, and this rules out most of them without looking at a word.

// There are two halves since a page works on 32 bits much faster than on 64.
pub type Sketch { low: u32, high: u32 }

pub fn Sketch.new(words: Set<Text>) -> Sketch {
  var sketch = Sketch { low: 0, high: 0 }
  for word in words {
    bit = bit_for(word)
    if bit < 32 { sketch.low |= u32(1) << bit } else { sketch.high |= u32(1) << (bit - 32) }
  }

  sketch
}

// The top six bits of the word's FNV-1a hash.
fn bit_for(word: Str) -> u32 {
  var hash: u32 = 0x811c_9dc5
  for byte in word.bytes { hash = (hash ^ u32(byte)) *% 0x0100_0193 }
  hash >> 26
}

// At least this many of these words aren't among the other's. Words may share a bit, so there may
// be more.
pub fn Sketch.surely_missing_from(self, other: Sketch) -> Int {
  claim if self == other { result == 0 }

  Int((@low & ~other.low).count_ones()) + Int((@high & ~other.high).count_ones())
}
