import ./samples { orders_to, tin, travel }

fn after(orders: [Order]) -> Journey { travel(tin("KL3", :kesarwadi, :lotus_mills, 3), orders) }

test "a tin is delivered where it's sent, whatever its address" (door: Address) {
  expect after(orders_to(door.station, door.building, door.floor)).place == :delivered(door)
}

test "a tin that's sent back retraces its way, and can set out again" {
  astray: List<Order> = [:toward(:station(:tarapada)), :toward(:building(:sagar_bank))]
  expect after(astray).place == :at(:lobby(:tarapada, :sagar_bank))
  expect after(astray + [:back]).place == :at(:station(:tarapada))
  expect after(astray + [:back, :back]).place == :at(:terminus)

  journey = after(astray + [:back, :back] + orders_to(:kesarwadi, :lotus_mills, 3))
  expect journey.place == :delivered(journey.tin.customer.address)
}

test "a train takes three seconds, and its tin takes no orders meanwhile" {
  var journey = after([])
  journey.send(:toward(:station(:kesarpur)))
  for _ in 0..29 { journey.tick() }
  expect journey.place == :on(:train(:kesarpur), 1) and not journey.can_obey(:back)
  journey.tick()
  expect journey.place == :at(:station(:kesarpur))
}

test "only trains leave the terminus" {
  expect not after([]).can_obey(each(:back, :toward(:floor(3)), :toward(:building(:lotus_mills))))
}
