// Tins and journeys for the other modules' tests.
import ./address { Address, Building, Floor, Station }
import ./journey { Journey, Order }
import ./roster { Customer, Mark, Tin }

pub fn tin(mark: Mark, station: Station, building: Building, floor: Floor) -> Tin {
  Tin {
    customer: Customer { name: "Asha Rao", address: Address { station, building, floor } },
    mark,
  }
}

// The tin's journey once it has carried out each of these orders.
pub fn travel(carried: Tin, orders: [Order]) -> Journey {
  var journey = Journey.new(carried)
  for order in orders {
    journey.send(order)
    while journey.place is :on(_, _) { journey.tick() }
  }

  journey
}

// The orders that take a tin from the terminus to this door.
pub fn orders_to(station: Station, building: Building, floor: Floor) -> List<Order> {
  [:toward(:station(station)), :toward(:building(building)), :toward(:floor(floor))]
}
