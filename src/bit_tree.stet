// A set of small numbers that finds the next member in a few steps, however far away that is.

// This is above every number that a level has a bit for.
const beyond = 1 << 31

// Each level has a bit for each word of the level below that isn't 0. Only the top is ever scanned.
pub type BitTree {
  pub readonly limit: Int where 0 <= it <= 1 << 30,  // Every member is below this.
  members: List<u64>,
  words: List<u64>,
  regions: List<u64>,
}
  claim @members.size == @limit / 64 + 2
  claim sums_up(@words, @members) and sums_up(@regions, @words)

pub spec fn BitTree.has(self, number: Int) -> Bool { is_set(@members, number) }

spec fn is_set(level: [u64], number: Int) -> Bool {
  opaque

  0 <= number < 64 * level.size and has_bit(level[number / 64], number % 64)
}

spec fn sums_up(upper: [u64], lower: [u64]) -> Bool {
  opaque

  upper.size == lower.size / 64 + 1 and every word in 0..beyond {
    is_set(upper, word) == (word < lower.size and lower[word] != 0)
  }
}

pub fn BitTree.new(limit: Size) -> BitTree {
  require limit <= 1 << 30
  claim result.limit == limit and every number in 0..beyond { not result.has(number) }

  members = List.filled(limit / 64 + 2, u64(0))
  words = List.filled(members.size / 64 + 1, u64(0))
  BitTree { limit, members, words, regions: List.filled(words.size / 64 + 1, u64(0)) }
}

pub inline fn BitTree.add(edit self, number: Size) {
  proved require number < @limit
  claim @limit == old @limit
  claim every other in 0..beyond { @has(other) == ((old self).has(other) or other == number) }

  was_empty = @members[number >> 6] == 0
  set(edit @members, number)
  if was_empty {
    set(edit @words, number >> 6)
    set(edit @regions, number >> 12)
  }
}

pub inline fn BitTree.remove(edit self, number: Size) {
  proved require number < @limit
  claim @limit == old @limit
  claim every other in 0..beyond { @has(other) == ((old self).has(other) and other != number) }

  if clear(edit @members, number) and clear(edit @words, number >> 6) {
    _ = clear(edit @regions, number >> 12)
  }
}

inline fn set(edit level: [u64], number: Size) {
  proved require number < 64 * level.size
  claim every other in 0..beyond {
    is_set(level, other) == (is_set(old level, other) or other == number)
  }

  claim every word in 0..level.size {
    (level[word] != 0) == ((old level)[word] != 0 or word == number / 64)
  }

  level[number >> 6] |= u64(1) << (number & 63)
}

// Returns whether that leaves the bit's word empty.
inline fn clear(edit level: [u64], number: Size) -> Bool {
  proved require number < 64 * level.size
  claim every other in 0..beyond {
    is_set(level, other) == (is_set(old level, other) and other != number)
  }

  claim every word in 0..level.size {
    (level[word] != 0) == ((old level)[word] != 0 and not (result and word == number / 64))
  }

  level[number >> 6] &= ~(u64(1) << (number & 63))
  level[number >> 6] == 0
}

// Returns a bit for each of the 64 numbers from this one on, which is set if that's a member.
pub inline fn BitTree.window(self, from: Size) -> u64 {
  claim every k in 0..64 { has_bit(result, k) == @has(from + k) }

  word = from >> 6
  bits_from(@members[word], @members[word + 1], from & 63)
}

// Returns 64 bits of a pair of words, from a bit of the lower one on.
inline fn bits_from(low: u64, high: u64, first: Int) -> u64 {
  require 0 <= first < 64
  claim every k in 0..64 {
    has_bit(result, k)
      == if first + k < 64 { has_bit(low, first + k) } else { has_bit(high, first + k - 64) }
  }

  (low >> first) | ((high <<% 1) <<% (~first & 63))
}

// Whether this is the first bit that's set from `from` on, or there's none.
spec fn is_first(level: [u64], from: Int, found: Size?) -> Bool {
  (found is not some(number) or (from <= number < 64 * level.size and is_set(level, number)))
    and every other in from..(found else beyond) { not is_set(level, other) }
}

pub spec fn BitTree.is_first_from(self, from: Int, found: Size?) -> Bool {
  is_first(@members, from, found)
}

// Returns the least member.
pub inline fn BitTree.first(self) -> Size? {
  claim @is_first_from(0, result)

  region = try @first_region_from(0)
  word = try first_in_word(@words, region * 64)
  first_in_word(@members, word * 64)
}

// Returns the least member that's at least `from`.
pub inline fn BitTree.first_from(self, from: Size) -> Size? {
  proved require from <= @limit
  claim @is_first_from(from, result)

  near = @window(from)
  if near == 0 { @first_far_from(from) } else { from + near.trailing_zeros() }
}

fn BitTree.first_far_from(self, from: Size) -> Size? {
  proved require from <= @limit
  claim @is_first_from(from, result)

  if first_in_word(@members, from) is some(number) { return number }
  word = try @first_word_from((from >> 6) + 1)
  first_in_word(@members, word * 64)
}

inline fn BitTree.first_word_from(self, from: Size) -> Size? {
  proved require from <= @members.size
  claim is_first(@words, from, result)

  if first_in_word(@words, from) is some(word) { return word }
  region = try @first_region_from((from >> 6) + 1)
  first_in_word(@words, region * 64)
}

inline fn BitTree.first_region_from(self, from: Size) -> Size? {
  proved require from <= @words.size
  claim is_first(@regions, from, result)

  if first_in_word(@regions, from) is some(region) { return region }
  for top in (from >> 6) + 1..@regions.size {
    invariant every other in from..top * 64 { not is_set(@regions, other) }

    if first_in_word(@regions, top * 64) is some(region) { return region }
  }

  none
}

// Returns the first bit that's set from `from` to the end of its word.
inline fn first_in_word(level: [u64], from: Size) -> Size? {
  proved require from < 64 * level.size
  claim result is not some(number)
    or (from <= number and number / 64 == from / 64 and is_set(level, number))
  claim every other in from..(result else from / 64 * 64 + 64) { not is_set(level, other) }
  claim if from % 64 == 0 { (result is none) == (level[from / 64] == 0) }

  later = level[from >> 6] >> (from & 63)
  if later == 0 { none } else { from + later.trailing_zeros() }
}

// Whether this is the last bit that's set below `end`, or there's none.
spec fn is_last(level: [u64], end: Int, found: Size?) -> Bool {
  (found is not some(number) or (number < end and is_set(level, number)))
    and every other in (found else -1) + 1..end { not is_set(level, other) }
}

// Returns the greatest member that's less than `end`.
pub inline fn BitTree.last_before(self, end: Size) -> Size? {
  proved require end <= @limit
  claim is_last(@members, end, result)

  if last_in_word(@members, end >> 6, end & 63) is some(number) { return number }
  last_in_word(@members, try @last_word_before(end >> 6))
}

inline fn BitTree.last_word_before(self, end: Size) -> Size? {
  proved require end < @members.size
  claim is_last(@words, end, result)

  if last_in_word(@words, end >> 6, end & 63) is some(word) { return word }
  last_in_word(@words, try @last_region_before(end >> 6))
}

inline fn BitTree.last_region_before(self, end: Size) -> Size? {
  proved require end < @words.size
  claim is_last(@regions, end, result)

  if last_in_word(@regions, end >> 6, end & 63) is some(region) { return region }
  for top in reverse 0..end >> 6 {
    if last_in_word(@regions, top) is some(region) { return region }
  }

  none
}

// Returns the last bit that's set among the first `count` of a word.
inline fn last_in_word(level: [u64], word: Size, count: Size = 64) -> Size? {
  proved require word < level.size <= 1 << 25 and count <= 64
  claim result is not some(number)
    or (word * 64 <= number < word * 64 + count and is_set(level, number))
  claim every other in (result else (word * 64 - 1)) + 1..word * 64 + count {
    not is_set(level, other)
  }

  claim if count == 64 { (result is none) == (level[word] == 0) }

  word * 64 + try last_bit(level[word], count)
}

inline fn last_bit(word: u64, count: Size) -> Size? {
  require count <= 64
  claim result is not some(bit) or (bit < count and has_bit(word, bit))
  claim every k in 0..64 { k >= count or k <= (result else -1) or not has_bit(word, k) }
  claim if count == 64 { (result is none) == (word == 0) }

  earlier = if count == 64 { word } else { word & ((u64(1) << count) - 1) }
  if earlier == 0 { none } else { 63 - earlier.leading_zeros() }
}
