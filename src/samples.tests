// Tins for the other modules' tests.
import ./address { Address, Building, Floor, Station }
import ./roster { Customer, Mark, Tin }

pub fn tin(mark: Mark, station: Station, building: Building, floor: Floor) -> Tin {
  Tin {
    customer: Customer { name: "Asha Rao", address: Address { station, building, floor } },
    mark,
  }
}
