// The part of the city that the player serves, which grows each morning, and its new customers.
import random
import ./address { Address, Building, Detail, Floor, Part, Station, highest_floor }
import ./roster { Customer }

const new_floors_per_day = 3

const first_names: List<Text> = [
  "Asha", "Cyrus", "Deepa", "Farhan", "Gauri", "Harpreet", "Imran", "Jaya", "Joseph", "Kiran",
  "Meher", "Nalini", "Omkar", "Priya", "Rohan", "Sana", "Uday", "Vandana", "Yusuf", "Zarine",
]

const last_names: List<Text> = [
  "Ansari", "Bhosale", "D'Souza", "Desai", "Gill", "Irani", "Iyer", "Joshi", "Kamble", "Mehta",
  "Naik", "Patil", "Pereira", "Rao", "Shaikh", "Shetty",
]

pub type City {
  // These are in the order of today's departure boards.
  stations: List<Station>,
  buildings: List<Building>,
  pub readonly top_floor: Size = 0,
  // The station and the building that opened this morning.
  pub readonly opened: List<Detail> = [],
}

// A city on the eve of its first morning.
pub fn City.new(edit rng: random.Rng) -> City {
  City { stations: [pick(Station.all, edit rng)], buildings: [pick(Building.all, edit rng)] }
}

// Where a tin can be sent at a stop that sorts by this part. The player types a position in this
// list, counting from 1.
pub fn City.board(self, part: Part) -> List<Detail> {
  match part {
    :station => @stations.map(station => Detail.station(station))
    :building => @buildings.map(building => Detail.building(building))
    :floor => List.filled_by(@top_floor, below => Detail.floor(Floor(below + 1)))
  }
}

// Opens a station, a building and some floors, while any are left, and returns the new customers.
pub fn City.next_morning(edit self, edit rng: random.Rng) -> List<Customer> {
  new_station = next_to_open(Station.all, @stations, station => station.title[0], edit rng)
  new_building = next_to_open(Building.all, @buildings, building => building.title[0], edit rng)
  @top_floor = min(@top_floor + new_floors_per_day, highest_floor)

  // Somebody always works on one of the highest floors.
  high = @top_floor - rng.below(new_floors_per_day)
  others = List.filled_by(@top_floor, below => below + 1).filter(floor => floor != high)
  var floors = rng.sample(others, 2) + [high]
  rng.shuffle(edit floors)

  // A new place's two customers have nothing else in common, so no part of an address implies
  // another, and a code has to tell all three.
  plans: List<(Station?, Building?, Int)> = [
    (new_station, new_building, floors[0]),
    (new_station, none, floors[1]),
    (none, new_building, floors[2]),
    (none, none, floors[0]),
  ]
  var addresses = plans.map(((station, building, floor)) => Address {
    station: station else pick(@stations, edit rng),
    building: building else pick(@buildings, edit rng),
    floor: Floor(floor),
  })

  rng.shuffle(edit addresses)

  @opened.clear()
  if new_station is some(station) {
    @stations.push(station)
    @opened.push(:station(station))
  }

  if new_building is some(building) {
    @buildings.push(building)
    @opened.push(:building(building))
  }

  // If a train kept its number, that number would be the code, and there'd be nothing to invent.
  rng.shuffle(edit @stations)
  rng.shuffle(edit @buildings)

  addresses.map(door => Customer {
    name: "{pick(first_names, edit rng)} {pick(last_names, edit rng)}",
    address: door,
  })
}

// The first two places have different initials, which makes the first day an easy one.
fn next_to_open<T: Equal + Copy>(
  all: [T],
  open: [T],
  initial: fn(T) -> u8,
  edit rng: random.Rng,
) -> T? {
  rng.choice(all.filter(place => {
    if open is [only] { initial(place) != initial(only) } else { not open.has(place) }
  }))
}

fn pick<T: Copy>(items: [T], edit rng: random.Rng) -> T {
  require items.size > 0

  items[rng.below(items.size)]
}
