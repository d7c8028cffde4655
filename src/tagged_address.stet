// An address and a number of 32 bits in one Int. A list of these sorts by address, and much sooner
// than a list of pairs would.
import ./ring { Address }

pub type Tagged = Int

const tags = 1 << 32

pub fn tagged(address: Address, tag: Int) -> Tagged { address * tags + tag }
pub fn address_of(both: Tagged) -> Int { both / tags }
pub fn tag_of(both: Tagged) -> Int { both % tags }
