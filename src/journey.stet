// One tin's way across the city: a train from the terminus, a cart from the station, and a lift
// from the lobby. Nothing here reads the tin's address, so nothing can correct a wrong order.
import ./address { Address, Building, Detail, Part, Station }
import ./roster { Tin }

pub const ticks_per_second = 10

pub type Stop = terminus | station(Station) | lobby(Station, Building)

pub type Vehicle =
  | train(Station)
  | cart(Station, Building)
  | lift(Address)
  | train_back(Station)
  | cart_back(Station, Building)

// A tin has one Place, so it's always at one stop, on one vehicle or delivered.
pub type Place = at(Stop) | on(Vehicle, ticks_left: Size) | delivered(Address)

// What the player tells a tin to do at a stop.
pub type Order = toward(Detail) | back

// The part of the address that tins are sorted by at this stop.
pub fn Stop.part(self) -> Part {
  match self {
    :terminus => :station
    :station(_) => :building
    :lobby(_, _) => :floor
  }
}

pub fn Vehicle.trip_ticks(self) -> Size {
  match self {
    :train(_) | :train_back(_) => 3 * ticks_per_second
    :cart(_, _) | :cart_back(_, _) => 2 * ticks_per_second
    :lift(_) => ticks_per_second
  }
}

pub fn Vehicle.destination(self) -> Place {
  match self {
    :train(station) | :cart_back(station, _) => :at(:station(station))
    :cart(station, building) => :at(:lobby(station, building))
    :lift(address) => :delivered(address)
    :train_back(_) => :at(:terminus)
  }
}

// The places that lead from the terminus to where a tin is, or to where its vehicle will put it.
pub spec fn route(place: Place) -> [Detail] {
  match place {
    :at(:terminus) | :on(:train_back(_), _) => []
    :at(:station(station)) | :on(:train(station) | :cart_back(station, _), _) => [:station(station)]
    :at(:lobby(station, building)) | :on(:cart(station, building), _) => {
      [:station(station), :building(building)]
    }
    :delivered(door) | :on(:lift(door), _) => {
      [:station(door.station), :building(door.building), :floor(door.floor)]
    }
  }
}

// An order adds the place that it names to a route, and going back takes off the last place.
pub spec fn rerouted(places: [Detail], order: Order) -> [Detail] {
  match order {
    :toward(detail) => places + [detail]
    :back => places[..max(places.size - 1, 0)]
  }
}

// The vehicle that carries out an order, or none if no such vehicle leaves from this stop.
pub fn Stop.vehicle_for(self, order: Order) -> Vehicle? {
  claim (result is not none) == match order {
    :toward(detail) => detail.part() == @part()
    :back => self is not :terminus
  }

  // It goes one stop, either on to the place that's named or back the way that the tin came.
  claim if result is some(vehicle) {
    vehicle.destination() is not :on(_, _)
      and route(vehicle.destination()) == rerouted(route(:at(self)), order)
  }

  // A train takes 3 seconds, a cart 2 and a lift 1, in either direction.
  claim if result is some(vehicle) {
    vehicle.trip_ticks()
      == ticks_per_second * match (self, order) {
        (:terminus, _) | (:station(_), :back) => 3
        (:station(_), :toward(_)) | (:lobby(_, _), :back) => 2
        (:lobby(_, _), :toward(_)) => 1
      }
  }

  match (self, order) {
    (:terminus, :toward(:station(station))) => :train(station)
    (:station(station), :toward(:building(building))) => :cart(station, building)
    (:lobby(station, building), :toward(:floor(floor))) =>
      :lift(Address { station, building, floor })
    (:station(station), :back) => :train_back(station)
    (:lobby(station, building), :back) => :cart_back(station, building)
    else => none
  }
}

pub type Journey {
  pub readonly tin: Tin,
  pub readonly place: Place = :at(:terminus),
  pub readonly orders: List<Order> = [],
}
  // A tin is only ever where the player's orders have put it.
  claim obeys(@place, @orders)
  claim route(@place) == ordered_route(@orders)
  claim follows_from(@place, @orders)

// A saved journey has no place, which is worked out again from its orders. So no file can put a tin
// where it wasn't sent.
pub data SavedJourney { tin: Tin, orders: List<Order>, ticks_left: Size }

pub Journey is StandIn {
  fn stand_in(self) -> SavedJourney {
    SavedJourney { tin: @tin, orders: @orders, ticks_left: ticks_to_go(@place) }
  }

  fn from_stand_in(take saved: SavedJourney) -> Journey? { retrace(saved) }
}

fn ticks_to_go(place: Place) -> Size {
  if place is :on(_, ticks_left) { ticks_left } else { 0 }
}

fn retrace(saved: SavedJourney) -> Journey? {
  // Any journey that was really made is found again.
  claim every place: Place {
    if follows_from(place, saved.orders) and ticks_to_go(place) == saved.ticks_left {
      result is some(found)
        and found.tin == saved.tin
        and found.orders == saved.orders
        and found.place == place
    }
  }

  var journey = Journey.new(saved.tin)
  for done, order in saved.orders {
    invariant journey.tin == saved.tin and journey.orders == saved.orders[..done]
    invariant if journey.place is :on(vehicle, ticks_left) {
      ticks_left == vehicle.trip_ticks()
    } else {
      done == 0
    }

    proof obeyed_so_far(saved.orders, done + 1)
    while journey.place is :on(_, _) { journey.tick() }
    if not journey.can_obey(order) { return none }
    journey.send(order)
  }

  while ticks_to_go(journey.place) > saved.ticks_left { journey.tick() }
  if ticks_to_go(journey.place) == saved.ticks_left { journey } else { none }
}

// The vehicle that the last order put a tin on, or none if one of them couldn't be obeyed.
spec fn last_vehicle(orders: [Order]) -> Vehicle? {
  order = try orders.last()
  if orders.size == 1 { return Stop.terminus.vehicle_for(order) }
  :at(stop) = (try last_vehicle(orders[..orders.size - 1])).destination() else return none
  stop.vehicle_for(order)
}

proof fn obeyed_so_far(orders: [Order], count: Int) {
  require 1 <= count <= orders.size
  claim if last_vehicle(orders) is not none { last_vehicle(orders[..count]) is not none }

  if count < orders.size { obeyed_so_far(orders[..orders.size - 1], count) }
}

// Every order could be obeyed, and the tin is part-way along the last one's ride or at its end.
spec fn follows_from(place: Place, orders: [Order]) -> Bool {
  if orders.is_empty() { return place is :at(:terminus) }
  vehicle = last_vehicle(orders) else return false
  place == vehicle.destination()
    or (place is :on(riding, ticks_left)
      and riding == vehicle
      and 1 <= ticks_left <= vehicle.trip_ticks())
}

spec fn ordered_route(orders: [Order]) -> [Detail] {
  order = orders.last() else return []
  rerouted(ordered_route(orders[..orders.size - 1]), order)
}

// Where the most recent order about this part of the address sent the tin.
spec fn last_sent(orders: [Order], part: Part) -> Detail? {
  order = try orders.last()
  if order is :toward(detail) and detail.part() == part { return detail }
  last_sent(orders[..orders.size - 1], part)
}

spec fn was_sent(orders: [Order], detail: Detail) -> Bool {
  last_sent(orders, detail.part()) == some(detail)
}

spec fn obeys(place: Place, orders: [Order]) -> Bool {
  match place {
    :at(:terminus) => orders.is_empty() or orders.last() == some(:back)
    :on(:train(station), _) | :at(:station(station)) => was_sent(orders, :station(station))
    :on(:cart(station, building), _) | :at(:lobby(station, building)) => {
      was_sent(orders, :station(station)) and was_sent(orders, :building(building))
    }
    :on(:lift(door), _) | :delivered(door) => {
      was_sent(orders, :station(door.station))
        and was_sent(orders, :building(door.building))
        and was_sent(orders, :floor(door.floor))
    }
    :on(:train_back(station), _) | :on(:cart_back(station, _), _) => {
      was_sent(orders, :station(station)) and orders.last() == some(:back)
    }
  }
}

pub fn Journey.new(tin: Tin) -> Journey { Journey { tin } }

pub fn Journey.stop(self) -> Stop? {
  if @place is :at(stop) { stop } else { none }
}

pub fn Journey.can_obey(self, order: Order) -> Bool {
  @place is :at(stop) and stop.vehicle_for(order) is not none
}

// The same tin, with this order written down, is on the vehicle that the order names.
pub spec fn has_boarded(before: Journey, after: Journey, order: Order) -> Bool {
  after.tin == before.tin
    and after.orders == before.orders + [order]
    and before.place is :at(stop)
    and after.place is :on(vehicle, ticks_left)
    and stop.vehicle_for(order) == some(vehicle)
    and route(after.place) == rerouted(route(before.place), order)
    and ticks_left == vehicle.trip_ticks()
}

pub fn Journey.send(edit self, order: Order) {
  require @can_obey(order)
  claim has_boarded(old self, self, order)

  vehicle = @stop()?.vehicle_for(order) else panic("the order can be obeyed")
  @place = :on(vehicle, vehicle.trip_ticks())
  @orders.push(order)
}

// A tin on a vehicle is a tick closer, or has got off at the end. Any other tin hasn't moved.
pub spec fn has_moved_on(before: Journey, after: Journey) -> Bool {
  after.tin == before.tin and after.orders == before.orders and match before.place {
    :on(vehicle, ticks_left) if ticks_left > 1 => after.place == :on(vehicle, ticks_left - 1)
    :on(vehicle, _) => after.place == vehicle.destination()
    :at(_) | :delivered(_) => after.place == before.place
  }
}

pub fn Journey.tick(edit self) {
  claim has_moved_on(old self, self)

  :on(vehicle, ticks_left) = @place else return
  @place = if ticks_left > 1 { :on(vehicle, ticks_left - 1) } else { vehicle.destination() }
}
