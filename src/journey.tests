import ./samples { orders_to, tin, travel }

fn after(orders: [Order]) -> Journey { travel(tin("KL3", :kesarwadi, :lotus_mills, 3), orders) }

test "a tin is delivered where it's sent, whatever its address" (door: Address) {
  expect after(orders_to(door.station, door.building, door.floor)).place == :delivered(door)
}

test "a tin that's sent back retraces its way, and can set out again" {
  astray: List<Order> = [:toward(:station(:tarapada)), :toward(:building(:sagar_bank))]
  expect after(astray).place == :at(:lobby(:tarapada, :sagar_bank))
  expect after(astray + [:back]).place == :at(:station(:tarapada))
  expect after(astray + [:back, :back]).place == :at(:terminus)

  journey = after(astray + [:back, :back] + orders_to(:kesarwadi, :lotus_mills, 3))
  expect journey.place == :delivered(journey.tin.customer.address)
}

test "a train takes three seconds, and its tin takes no orders meanwhile" {
  var journey = after([])
  journey.send(:toward(:station(:kesarpur)))
  for _ in 0..29 { journey.tick() }
  expect journey.place == :on(:train(:kesarpur), 1) and not journey.can_obey(:back)
  journey.tick()
  expect journey.place == :at(:station(:kesarpur))
}

test "only trains leave the terminus" {
  expect not after([]).can_obey(each(:back, :toward(:floor(3)), :toward(:building(:lotus_mills))))
}

test "a saved journey comes back at the same point of its ride" (choices: List<u8>, door: Address) {
  var journey = after([])
  for choice in choices.first_items(40) {
    if journey.stop() is some(stop) {
      order: Order = if choice % 3 == 0 { :back } else { :toward(door.detail(stop.part())) }
      if journey.can_obey(order) { journey.send(order) }
    }

    for _ in 0..choice / 8 { journey.tick() }
    expect Journey.from_stand_in(journey.stand_in()) == journey
  }
}

test "a journey that no tin could have made isn't read back" {
  train = Order.toward(:station(:kesarpur))
  delivery = orders_to(:kesarwadi, :lotus_mills, 3)
  impossible: List<(List<Order>, Size)> = [
    ([], 1),
    ([:back], 0),
    ([train, train], 0),
    ([train], 31),
    (delivery, 11),
    (delivery + [:back], 0),
  ]
  (orders, ticks_left) = each(impossible)
  expect Journey.from_stand_in(SavedJourney { tin: after([]).tin, orders, ticks_left }) is none
}
