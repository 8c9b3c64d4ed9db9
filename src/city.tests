fn city_on(day: Int, seed: u64) -> City {
  var rng = random.new(seed), city = City.new(edit rng)
  for _ in 0..day { _ = city.next_morning(edit rng) }
  city
}

fn initials(board: [Detail]) -> Int { Set.of(board.map(detail => detail.title()[0])).size }

test "every customer can be reached, every day, by exactly one line of each board" (seed: u64) {
  var rng = random.new(seed), city = City.new(edit rng), customers = List<Customer>()
  for day in 1..=12 {
    customers.append(city.next_morning(edit rng))
    expect customers.size == 4 * day
    for part in Part.all {
      board = city.board(part)
      for customer in customers {
        expect board.count(detail => detail == customer.address.detail(part)) == 1
      }
    }
  }
}

test "initials and one digit are enough on the first day, and not by the fourth" (seed: u64) {
  for part in [Part.station, Part.building] {
    expect initials(city_on(1, seed).board(part)) == 2
    later = city_on(4, seed).board(part)
    expect later.size == 5 and initials(later) < 5
  }

  expect city_on(1, seed).top_floor == 3 and city_on(4, seed).top_floor == 12
}

test "each place that opens gets two customers, who have nothing else in common" (seed: u64) {
  var rng = random.new(seed), city = City.new(edit rng)
  for day in 1..=10 {
    customers = city.next_morning(edit rng)
    expect city.opened.size == if day <= 8 { 2 } else { 0 }
    for place in city.opened {
      doors = customers
        .map(customer => customer.address)
        .filter(door => door.detail(place.part()) == place)
      expect doors is [a, b] and Part.all.count(part => a.detail(part) == b.detail(part)) == 1
    }
  }
}

test "trains and carts are renumbered overnight, and floors aren't" {
  part = each(Part.all)
  expect (city_on(9, 1).board(part) == city_on(10, 1).board(part)) == (part is :floor)
  expect city_on(9, 1).board(:floor)[11] == :floor(12)
}
