// An index of where a memory's marks are, so that a search takes no longer for a longer reach.
import ./bit_tree { BitTree }
import ./instruction { first_mark, is_mark, label, labels }
import ./plain_search { closest, first_ahead, first_behind, wrap }
import ./ring { Address, Block, Ring }
import ./scan { Way }

// Scanning this many bytes in each search costs less than keeping an index.
pub const longest_scan = 4096

const page_size = 64

// For each label, the pages of the memory that have its mark. Where no search can be long, the
// index is idle: it has no lists, finds nothing, and ignores every change.
pub type MarkIndex { pages: List<BitTree> }

inline fn MarkIndex.is_idle(self) -> Bool { @pages.is_empty() }

pub inline fn MarkIndex.can_find(self, byte: u8) -> Bool { not @is_idle() and is_mark(byte) }

// Whether it's idle, or else lists every page that has a mark, and no other.
pub spec fn MarkIndex.describes(self, bytes: [u8]) -> Bool {
  opaque

  (@pages.size == 0 or @pages.size == labels)
    and bytes.size <= ring.max_size
    and every at, pages in @pages { lists(pages, bytes, first_mark + at) }
}

spec fn lists(pages: BitTree, bytes: [u8], mark: Int) -> Bool {
  opaque

  pages.limit == bytes.size / page_size + 1
    and every page in 0..1 << 31 { pages.has(page) == is_on(bytes, page, mark) }
}

spec fn is_on(bytes: [u8], page: Int, mark: Int) -> Bool {
  opaque

  any at in 0..bytes.size { at / page_size == page and bytes[at] == mark }
}

proof fn is_listed(index: MarkIndex, bytes: [u8], mark: u8) {
  require index.describes(bytes), index.can_find(mark)
  claim index.pages.size == labels and lists(index.pages[label(mark)], bytes, mark)
  claim every at, byte in bytes { byte != mark or index.pages[label(mark)].has(at / page_size) }
}

// Returns the index of a blank memory, for searches of up to this reach.
pub fn MarkIndex.new(size: Size, reach: Size) -> MarkIndex {
  require size <= ring.max_size
  claim result.describes(List.filled(size, u8(0)))

  if min(reach, size) <= longest_scan { return MarkIndex { pages: [] } }
  MarkIndex { pages: List.filled_by(labels, _ => BitTree(size / page_size + 1)) }
}

// Catches up with a write of up to eight bytes that has just been made.
pub inline fn MarkIndex.note_write(
  edit self,
  bytes: [u8],
  start: Address,
  count: Size,
  was: u64,
  before: ProofOnly<List<u8>>,
) {
  proved require @describes(before) and is_write(before, bytes, start, count, was)
  claim @describes(bytes)

  if not @is_idle() { @relist_each(bytes, start, count, was, before) }
}

// Whether only `count` bytes from `start` on have changed, and they were the lowest bytes of `was`.
pub spec fn is_write(before: [u8], after: [u8], start: Int, count: Int, was: u64) -> Bool {
  0 <= start
    and count <= 8
    and start + count <= after.size
    and after.size == before.size
    and every at, byte in before {
      byte == if start <= at < start + count { byte_of(was, at - start) } else { after[at] }
    }
}

fn MarkIndex.relist_each(
  edit self,
  bytes: [u8],
  start: Address,
  count: Size,
  was: u64,
  before: ProofOnly<List<u8>>,
) {
  require count <= 8
  proved require @describes(before) and is_write(before, bytes, start, count, was)
  proved require not @is_idle()
  claim @describes(bytes)

  lost = was.le_bytes()
  prove @is_stale_only_in(bytes, before, start, start + count)
  for k, byte in bytes[start..start + count] {
    invariant @is_stale_only_in(bytes, before, start + k, start + count)

    (page, gone) = ((start + k) / page_size, lost[k])
    if is_mark(gone) and first_on_page(bytes, gone, page * page_size) is none {
      @pages[label(gone)].remove(page)
    }

    if is_mark(byte) { @pages[label(byte)].add(page) }
  }
}

// Whether the lists would be right, but for what a write has done from `start` up to `end`.
spec fn MarkIndex.is_stale_only_in(self, bytes: [u8], before: [u8], start: Int, end: Int) -> Bool {
  @pages.size == labels
    and before.size == bytes.size <= ring.max_size
    and every number, pages in @pages {
      mark = first_mark + number
      pages.limit == bytes.size / page_size + 1
        and (every at, byte in bytes {
          byte != mark or start <= at < end or pages.has(at / page_size)
        })
        and every page in 0..1 << 31 {
          not pages.has(page) or any at, byte in bytes {
            at / page_size == page and (byte == mark or (start <= at < end and before[at] == mark))
          }
        }
    }
}

// Blanks the marks in a block, unless the index is idle. Either way, the block can then be cleared
// without telling it.
pub inline fn MarkIndex.erase_marks(edit self, edit bytes: [u8], block: Block) {
  spec circle = Ring { size: bytes.size }
  proved require @describes(bytes) and bytes.size <= ring.max_size
  proved require block.start < bytes.size and block.size <= bytes.size
  claim @describes(bytes)
  claim every at, byte in bytes {
    if circle.covers(block, at) { @is_idle() or not is_mark(byte) } else { byte == (old bytes)[at] }
  }

  if @is_idle() { return }
  for offset in 0..block.size {
    invariant every at, byte in bytes {
      if wrap(at - block.start, bytes.size) < offset {
        not is_mark(byte)
      } else {
        byte == (old bytes)[at]
      }
    }

    address = Ring { size: bytes.size }.ahead(block.start, offset)
    if not is_mark(bytes[address]) { continue }
    spec before = bytes
    was = replace(edit bytes[address], 0)
    @note_write(bytes, address, 1, was, proof_only(before))
  }
}

// Finds the same mark as a scan would.
pub inline fn MarkIndex.find(
  self,
  bytes: [u8],
  way: Way,
  from: Address,
  mark: u8,
  reach: Size,
) -> Address? {
  proved require @describes(bytes) and @can_find(mark) and from < bytes.size <= ring.max_size
  claim result == way.first(bytes, from, mark, reach)

  match way {
    :ahead => @ahead(bytes, from, mark, reach)
    :behind => @behind(bytes, from, mark, reach)
    :either => @either_way(bytes, from, mark, reach)
  }
}

simd fn MarkIndex.either_way(self, bytes: [u8], from: Address, mark: u8, reach: Size) -> Address? {
  proved require @describes(bytes) and @can_find(mark) and from < bytes.size <= ring.max_size
  claim result == closest(bytes, from, mark, reach)

  found = @behind(bytes, from, mark, reach) else return @ahead(bytes, from, mark, reach)
  @ahead(bytes, from, mark, Ring { size: bytes.size }.bytes_between(found, from)) else found
}

inline fn MarkIndex.ahead(self, bytes: [u8], from: Address, mark: u8, reach: Size) -> Address? {
  proved require @describes(bytes) and @can_find(mark) and from < bytes.size <= ring.max_size
  claim result == first_ahead(bytes, from, mark, reach)

  found = @first_from(bytes, mark, from + 1) else try @first_from(bytes, mark, 0)
  if Ring { size: bytes.size }.bytes_between(from, found) < reach { found } else { none }
}

inline fn MarkIndex.behind(self, bytes: [u8], from: Address, mark: u8, reach: Size) -> Address? {
  proved require @describes(bytes) and @can_find(mark) and from < bytes.size <= ring.max_size
  claim result == first_behind(bytes, from, mark, reach)

  found = @last_before(bytes, mark, from) else try @last_before(bytes, mark, bytes.size)
  if Ring { size: bytes.size }.bytes_between(found, from) < reach { found } else { none }
}

// Returns the first address from `from` on that holds a mark.
inline fn MarkIndex.first_from(self, bytes: [u8], mark: u8, from: Size) -> Address? {
  proved require @describes(bytes) and @can_find(mark) and from <= bytes.size
  claim result is not some(found) or (from <= found < bytes.size and bytes[found] == mark)
  claim every at in from..(result else bytes.size) { bytes[at] != mark }

  proof is_listed(self, bytes, mark)
  if first_on_page(bytes, mark, from) is some(found) { return found }
  page = try @pages[label(mark)].first_from(from / page_size + 1)
  first_on_page(bytes, mark, page * page_size)
}

// Returns the last address under `end` that holds a mark.
inline fn MarkIndex.last_before(self, bytes: [u8], mark: u8, end: Size) -> Address? {
  proved require @describes(bytes) and @can_find(mark) and end <= bytes.size
  claim result is not some(found) or (found < end and bytes[found] == mark)
  claim every at in (result else -1) + 1..end { bytes[at] != mark }

  proof is_listed(self, bytes, mark)
  start = end / page_size * page_size
  if bytes[start..end].find_last(mark) is some(offset) { return start + offset }
  page = try @pages[label(mark)].last_before(end / page_size)
  page * page_size + try bytes[page * page_size..(page + 1) * page_size].find_last(mark)
}

// Returns the first address that holds a mark, from `from` to the end of its page.
inline fn first_on_page(bytes: [u8], mark: u8, from: Size) -> Address? {
  spec end = min((from / page_size + 1) * page_size, bytes.size)
  proved require from <= bytes.size <= ring.max_size
  claim result is not some(found) or (from <= found < end and bytes[found] == mark)
  claim every at in from..(result else end) { bytes[at] != mark }

  from + try bytes[from..min((from / page_size + 1) * page_size, bytes.size)].find(mark)
}
