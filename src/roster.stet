// The customers' tins, and the marks on their lids.
import bytes { Bytes }
import ./address { Address }

pub const max_mark_size = 4

// A lid takes no spaces and no small letters, so marks that differ also look different.
pub fn is_paintable(byte: u8) -> Bool { byte is '!'..='~' and byte is not 'a'..='z' }

pub type Mark = Text where 1 <= it.size <= max_mark_size and it.bytes.all(is_paintable)

pub data Customer { name: Text, address: Address }
pub data Tin { customer: Customer, mark: Mark }

pub type Roster { pub readonly tins: List<Tin> = [] }
  // Two tins with different destinations never carry the same mark.
  // allow(slow-guard): a year's play has about a thousand tins, and a game is only read as it opens.
  claim every a in @tins {
    every b in @tins { a.mark != b.mark or a.customer.address == b.customer.address }
  }

pub Roster is Bytes

pub fn Roster.new() -> Roster { Roster {} }

pub data MarkTaken {}

// A mark is taken only if it's on a tin that goes somewhere else.
pub spec fn Roster.is_taken(self, mark: Mark, door: Address) -> Bool {
  any other in @tins { other.mark == mark and other.customer.address != door }
}

pub fn Roster.add(edit self, tin: Tin) {
  claim fails == (old self).is_taken(tin.mark, tin.customer.address)
  claim @tins == if succeeds { old @tins + [tin] } else { old @tins }

  for other in @tins {
    if other.mark == tin.mark and other.customer.address != tin.customer.address {
      fail MarkTaken {}
    }
  }

  @tins.push(tin)
}
