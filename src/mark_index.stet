// An index of where a memory's marks are, so that a search takes no longer for a longer reach.
import ./bit_tree { BitTree }
import ./instruction { first_mark, is_mark, label, labels }
import ./ring { Address }

const page_size = 64

// For each label, the pages of the memory that have its mark.
pub type MarkIndex { pages: List<BitTree> }

// Whether it lists every page that has a mark, and no other.
pub spec fn MarkIndex.describes(self, bytes: [u8]) -> Bool {
  opaque

  @pages.size == labels
    and bytes.size <= ring.max_size
    and every at, pages in @pages { lists(pages, bytes, first_mark + at) }
}

spec fn lists(pages: BitTree, bytes: [u8], mark: Int) -> Bool {
  opaque

  pages.limit == bytes.size / page_size + 1
    and every page in 0..1 << 31 { pages.has(page) == is_on(bytes, page, mark) }
}

spec fn is_on(bytes: [u8], page: Int, mark: Int) -> Bool {
  opaque

  any at in 0..bytes.size { at / page_size == page and bytes[at] == mark }
}

proof fn is_listed(index: MarkIndex, bytes: [u8], mark: u8) {
  require index.describes(bytes), is_mark(mark)
  claim index.pages.size == labels and lists(index.pages[label(mark)], bytes, mark)
  claim every at, byte in bytes {
    byte != mark or index.pages[label(mark)].has(at / page_size)
  }
}

// Returns the index of a blank memory.
pub fn MarkIndex.new(size: Size) -> MarkIndex {
  require size <= ring.max_size
  claim result.describes(List.filled(size, u8(0)))

  MarkIndex { pages: List.filled_by(labels, _ => BitTree(size / page_size + 1)) }
}

// Changes one of the bytes, and keeps the index true of them.
pub inline fn MarkIndex.set(edit self, edit bytes: [u8], address: Address, byte: u8) {
  proved require @describes(bytes)
  require address < bytes.size
  claim @describes(bytes) and bytes == (old bytes).with_item_at(address, byte)

  (page, was) = (address / page_size, bytes[address])
  bytes[address] = byte
  if is_mark(was) and first_on_page(bytes, was, page * page_size) is none {
    @pages[label(was)].remove(page)
  }

  if is_mark(byte) { @pages[label(byte)].add(page) }
}

// Returns the first address from `from` on that holds a mark.
pub fn MarkIndex.first_from(self, bytes: [u8], mark: u8, from: Size) -> Address? {
  proved require @describes(bytes) and is_mark(mark) and from <= bytes.size
  claim result is not some(found) or (from <= found < bytes.size and bytes[found] == mark)
  claim every at in from..(result else bytes.size) { bytes[at] != mark }

  proof is_listed(self, bytes, mark)
  if first_on_page(bytes, mark, from) is some(found) { return found }
  page = try @pages[label(mark)].first_from(from / page_size + 1)
  first_on_page(bytes, mark, page * page_size)
}

// Returns the last address under `end` that holds a mark.
pub fn MarkIndex.last_before(self, bytes: [u8], mark: u8, end: Size) -> Address? {
  proved require @describes(bytes) and is_mark(mark) and end <= bytes.size
  claim result is not some(found) or (found < end and bytes[found] == mark)
  claim every at in (result else -1) + 1..end { bytes[at] != mark }

  proof is_listed(self, bytes, mark)
  start = end / page_size * page_size
  if bytes[start..end].find_last(mark) is some(offset) { return start + offset }
  page = try @pages[label(mark)].last_before(end / page_size)
  page * page_size + try bytes[page * page_size..(page + 1) * page_size].find_last(mark)
}

// Returns the first address that holds a mark, from `from` to the end of its page.
inline fn first_on_page(bytes: [u8], mark: u8, from: Size) -> Address? {
  spec end = min((from / page_size + 1) * page_size, bytes.size)
  proved require from <= bytes.size <= ring.max_size
  claim result is not some(found) or (from <= found < end and bytes[found] == mark)
  claim every at in from..(result else end) { bytes[at] != mark }

  from + try bytes[from..min((from / page_size + 1) * page_size, bytes.size)].find(mark)
}
