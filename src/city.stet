// The part of the city that the player serves, which grows each morning, and its new customers.
import bytes { Bytes }
import random
import ./address { Address, Building, Detail, Floor, Part, Station, highest_floor }
import ./journey { Order }
import ./roster { Customer }

const new_floors_per_day = 3

const first_names: List<Text> = [
  "Asha", "Cyrus", "Deepa", "Farhan", "Gauri", "Harpreet", "Imran", "Jaya", "Joseph", "Kiran",
  "Meher", "Nalini", "Omkar", "Priya", "Rohan", "Sana", "Uday", "Vandana", "Yusuf", "Zarine",
]

const last_names: List<Text> = [
  "Ansari", "Bhosale", "D'Souza", "Desai", "Gill", "Irani", "Iyer", "Joshi", "Kamble", "Mehta",
  "Naik", "Patil", "Pereira", "Rao", "Shaikh", "Shetty",
]

pub type City {
  // These are in the order of today's departure boards.
  stations: List<Station>,
  buildings: List<Building>,
  pub readonly top_floor: Size = 0,
  // The station and the building that opened this morning.
  pub readonly opened: List<Detail> = [],
}
  // No place is on a board twice, and every train and cart can be typed with one digit.
  // allow(slow-guard): the size is tested first.
  claim @stations.size <= 9 and every i in 0..@stations.size {
    every j in 0..i { @stations[i] != @stations[j] }
  }
  // allow(slow-guard): the size is tested first.
  claim @buildings.size <= 9 and every i in 0..@buildings.size {
    every j in 0..i { @buildings[i] != @buildings[j] }
  }
  claim @top_floor <= highest_floor

pub City is Bytes

// Each part of this address is open.
pub spec fn City.serves(self, door: Address) -> Bool {
  @stations.has(door.station) and @buildings.has(door.building) and door.floor <= @top_floor
}

pub spec fn City.has_open(self, place: Detail) -> Bool {
  match place {
    :station(station) => @stations.has(station)
    :building(building) => @buildings.has(building)
    :floor(floor) => floor <= @top_floor
  }
}

// Each of these orders is for a place that's open.
pub spec fn City.allows(self, orders: List<Order>) -> Bool {
  every order in orders {
    if order is :toward(place) { @has_open(place) }
  }
}

// A city on the eve of its first morning.
pub fn City.new(edit rng: random.Rng) -> City {
  City { stations: [pick(Station.all, edit rng)], buildings: [pick(Building.all, edit rng)] }
}

// Where a tin can be sent at a stop that sorts by this part. The player types a position in this
// list, counting from 1.
pub fn City.board(self, part: Part) -> List<Detail> {
  claim result.size <= if part is :floor { highest_floor } else { 9 }
  claim result.all_distinct(detail => detail)
  claim every detail in result { detail.part() == part and @has_open(detail) }
  claim every door: Address {
    if @serves(door) { result.has(door.detail(part)) }
  }

  // A floor's line is its own number.
  claim every index, detail in result {
    if detail is :floor(floor) { floor == index + 1 }
  }

  match part {
    :station => @stations.map(station => Detail.station(station))
    :building => @buildings.map(building => Detail.building(building))
    :floor => List.filled_by(@top_floor, below => Detail.floor(Floor(below + 1)))
  }
}

// Opens a station, a building and some floors, while any are left, and returns the new customers.
pub fn City.next_morning(edit self, edit rng: random.Rng) -> List<Customer> {
  claim result.size == 4 and every customer in result { @serves(customer.address) }

  // Nothing closes.
  claim every door: Address {
    if (old self).serves(door) { @serves(door) }
  }

  new_station = next_to_open(Station.all, @stations, station => station.title[0], edit rng)
  new_building = next_to_open(Building.all, @buildings, building => building.title[0], edit rng)
  @top_floor = min(@top_floor + new_floors_per_day, highest_floor)

  addresses = @new_addresses(new_station, new_building, edit rng)

  @opened.clear()
  if new_station is some(station) { @opened.push(:station(station)) }
  if new_building is some(building) { @opened.push(:building(building)) }

  renumber(edit @stations, new_station, edit rng)
  renumber(edit @buildings, new_building, edit rng)
  proof pigeonhole_in_range(@stations, station => Int(station), 0, 9)
  proof pigeonhole_in_range(@buildings, building => Int(building), 0, 9)

  addresses.map(door => Customer {
    name: "{pick(first_names, edit rng)} {pick(last_names, edit rng)}",
    address: door,
  })
}

fn City.new_addresses(
  self,
  new_station: Station?,
  new_building: Building?,
  edit rng: random.Rng,
) -> List<Address> {
  claim result.size == 4
  claim every door in result {
    (@stations.has(door.station) or new_station == some(door.station))
      and (@buildings.has(door.building) or new_building == some(door.building))
      and door.floor <= @top_floor
  }

  // Somebody always works on one of the highest floors.
  high = @top_floor - rng.below(new_floors_per_day)
  others = List.filled_by(@top_floor, below => below + 1).filter(floor => floor != high)
  var floors = rng.sample(others, 2) + [high]
  rng.shuffle(edit floors)

  // A new place's two customers have nothing else in common, so no part of an address implies
  // another, and a code has to tell all three.
  plans: List<(Station?, Building?, Int)> = [
    (new_station, new_building, floors[0]),
    (new_station, none, floors[1]),
    (none, new_building, floors[2]),
    (none, none, floors[0]),
  ]
  prove every plan in plans {
    (plan.0 is none or plan.0 == new_station)
      and (plan.1 is none or plan.1 == new_building)
      and plan.2 <= @top_floor
  }

  var addresses = plans.map(((station, building, floor)) => Address {
    station: station else pick(@stations, edit rng),
    building: building else pick(@buildings, edit rng),
    floor: Floor(floor),
  })

  // Each floor was drawn from those that are open.
  prove every door in addresses { door.floor <= @top_floor }

  rng.shuffle(edit addresses)
  addresses
}

// If a train kept its number, that number would be the code, and there'd be nothing to invent.
fn renumber<T: Equal + Copy>(edit open: List<T>, take opening: T?, edit rng: random.Rng) {
  claim if (old open).all_distinct(place => place)
      and not (opening is some(new) and (old open).has(new)) {
    open.all_distinct(place => place)
  }

  claim every place in old open { open.has(place) }
  claim if opening is some(place) { open.has(place) }

  if opening is some(place) { open.push(place) }
  rng.shuffle(edit open)
}

// The first two places have different initials, which makes the first day an easy one.
fn next_to_open<T: Equal + Copy>(
  all: [T],
  open: [T],
  initial: fn(T) -> u8,
  edit rng: random.Rng,
) -> T? {
  claim if result is some(place) { not open.has(place) }

  rng.choice(all.filter(place => {
    not open.has(place) and not (open is [only] and initial(place) == initial(only))
  }))
}

fn pick<T: Copy>(items: [T], edit rng: random.Rng) -> T {
  require items.size > 0
  claim any item in items { identical(item, result) }

  items[rng.below(items.size)]
}
