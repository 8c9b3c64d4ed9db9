// The customers' tins, and the marks on their lids.
import bytes { Bytes }
import ./address { Address }

pub const max_mark_size = 4

// A lid takes no spaces and no small letters, so marks that differ also look different.
pub fn is_paintable(byte: u8) -> Bool { byte is '!'..='~' and byte is not 'a'..='z' }

pub type Mark = Text where 1 <= it.size <= max_mark_size and it.bytes.all(is_paintable)

pub data Customer { name: Text, address: Address }
pub data Tin { customer: Customer, mark: Mark }

pub type Roster { pub readonly tins: List<Tin> = [] }
  // Two tins with different destinations never carry the same mark.
  // allow(slow-guard): a year's play has about a thousand tins, and a game is only read as it opens.
  claim every a in @tins {
    every b in @tins { a.mark != b.mark or a.customer.address == b.customer.address }
  }

pub Roster is Bytes

pub fn Roster.new() -> Roster { Roster {} }

pub data MarkTaken {}

// A mark is taken only if it's on a tin that goes somewhere else.
pub spec fn Roster.is_taken(self, mark: Mark, door: Address) -> Bool {
  any other in @tins { other.mark == mark and other.customer.address != door }
}

pub fn Roster.add(edit self, tin: Tin) {
  claim fails == (old self).is_taken(tin.mark, tin.customer.address)
  claim @tins == if succeeds { old @tins + [tin] } else { old @tins }

  for other in @tins {
    if other.mark == tin.mark and other.customer.address != tin.customer.address {
      fail MarkTaken {}
    }
  }

  @tins.push(tin)
}

pub fn Roster.has_mark(self, mark: Mark) -> Bool {
  claim result == any tin in @tins { tin.mark == mark }

  @tins.any(tin => tin.mark == mark)
}

// The same tins in the same order, where each lid that had the old mark has the new one.
pub spec fn is_repainted(before: [Tin], after: [Tin], old_mark: Mark, new_mark: Mark) -> Bool {
  after.size == before.size and every i in 0..after.size {
    after[i].customer == before[i].customer
      and after[i].mark == if before[i].mark == old_mark { new_mark } else { before[i].mark }
  }
}

// The new mark is on a tin that goes somewhere other than those with the old one.
pub spec fn Roster.would_clash(self, old_mark: Mark, new_mark: Mark) -> Bool {
  any tin in @tins {
    tin.mark == old_mark and @is_taken(new_mark, tin.customer.address)
  }
}

pub fn Roster.repaint(edit self, old_mark: Mark, new_mark: Mark) {
  claim fails == (old self).would_clash(old_mark, new_mark)
  claim if succeeds and old_mark != new_mark {
    is_repainted(old @tins, @tins, old_mark, new_mark)
  } else {
    @tins == old @tins
  }

  // Tins with one mark all go to one door, so any of them can speak for the rest.
  door = @tins.first_where(tin => tin.mark == old_mark)?.customer.address else return
  if @tins.any(other => other.mark == new_mark and other.customer.address != door) {
    fail MarkTaken {}
  }

  for edit tin in @tins {
    if tin.mark == old_mark { tin.mark = new_mark }
  }
}
