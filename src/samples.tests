// Tins, journeys and a saved game for the other modules' tests.
import codec
import ./address { Address, Building, Floor, Station }
import ./journey { Journey, Order }
import ./roster { Customer, Mark, Tin }

pub fn tin(mark: Mark, station: Station, building: Building, floor: Floor) -> Tin {
  Tin {
    customer: Customer { name: "Asha Rao", address: Address { station, building, floor } },
    mark,
  }
}

// The tin's journey once it has carried out each of these orders.
pub fn travel(carried: Tin, orders: [Order]) -> Journey {
  var journey = Journey.new(carried)
  for order in orders {
    journey.send(order)
    while journey.place is :on(_, _) { journey.tick() }
  }

  journey
}

// The orders that take a tin from the terminus to this door.
pub fn orders_to(station: Station, building: Building, floor: Floor) -> List<Order> {
  [:toward(:station(station)), :toward(:building(building)), :toward(:floor(floor))]
}

// Written by the program as it was before there were repaints: seed 5, with Kiran's tin marked TP2,
// and KS on Imran's lid.
pub fn save_from_before_repaints() -> List<u8> {
  written = """
    TWFya3Mgb24gdGhlIEx1bmNoIFRpbgrj53AIiaINa0kdVoaMFJ4mpbLFeOjp7GQfeE4e4ry06PQfFuS+Y21oaLof
    GQZpfVOXFVgfuvdMHE7kXpZCS1PghJpHY0/DgRChYsDzo8DizWLAPMnAHCUDYsHEgsDizcGqO8AcJWCBzIehAqQO
    2iOCOQXfMIOqO8SC+rTAHCXA4s0BS0tpcmFuIFBhdGlsQ1RQMgHBOsOjAjkF3zCDqjvEgvq0wDzJwPOjAUtJbXJh
    biBKb3NoaYOqO8SC+rTAPMnA4s0DTEN5cnVzIFNoYWlraIOqO8SC+rTAHCXA86MCSU9ta2FyIFJhbwU=
    """
  codec.from_base64(written) else panic("it isn't base64")
}
