import ./address { Address }
import ./journey { Order }
import ./roster { Tin }
import ./samples { orders_to, tin, travel }

const asha = tin("KL3", :kesarwadi, :lotus_mills, 3)

fn delivered(carried: Tin) -> Journey {
  door = carried.customer.address
  travel(carried, orders_to(door.station, door.building, door.floor))
}

test "a wrong train is traced to the most similar mark that belongs on it" {
  report = Report.new([
    travel(asha, orders_to(:kesarpur, :lotus_mills, 3)),
    delivered(tin("3SK", :kesarpur, :sagar_bank, 3)),
    delivered(tin("KL2", :kesarpur, :lotus_mills, 2)),
    delivered(tin("KL3X", :kamalganj, :lotus_mills, 3)),
  ])
  expect report.fed == 3 and report.wrong_door == 1 and report.late.is_empty()
  expect report.confusions == [
    Confusion {
      mark: "KL3",
      sent: :station(:kesarpur),
      wanted: :station(:kesarwadi),
      lookalike: "KL2",
      outcome: :wrong_door,
    },
  ]
}

test "a mark isn't said to be confused with one that's nothing like it" {
  report = Report.new([
    travel(asha, orders_to(:kesarwadi, :lotus_mills, each(7, 8))),
    delivered(tin("TS7", :tarapada, :sagar_bank, 7)),
  ])
  expect report.confusions is [only] and only.lookalike is none
}

test "there's one confusion for each part of the address that was got wrong" {
  door = Address {
    station: each(:kesarwadi, :tarapada),
    building: each(:lotus_mills, :laxmi_mills),
    floor: each(3, 13),
  }

  var expected = List<(Detail, Detail)>()
  if door.station is :tarapada { expected.push((:station(:tarapada), :station(:kesarwadi))) }
  if door.building is :laxmi_mills {
    expected.push((:building(:laxmi_mills), :building(:lotus_mills)))
  }

  if door.floor == 13 { expected.push((:floor(13), :floor(3))) }

  report = Report.new([travel(asha, orders_to(door.station, door.building, door.floor))])
  expect report.confusions.map(slip => (slip.sent, slip.wanted)) == expected
  expect (report.fed == 1) == expected.is_empty()
}

test "a mistake that's put right is reported, and the lunch still counts" {
  detour: List<Order> = [:toward(:station(:tarapada)), :back]
  report = Report.new([travel(asha, detour + orders_to(:kesarwadi, :lotus_mills, 3))])
  expect report.fed == 1 and report.confusions is [only] and only.outcome is :fed
}

test "a tin that's only slow is late, and not confused" {
  report = Report.new([travel(asha, orders_to(:kesarwadi, :lotus_mills, 3)[..each(0..3)])])
  expect report == Report { ..report, fed: 0, wrong_door: 0, late: ["KL3"], confusions: [] }
}

test "a tin that's misdirected and still out at the bell is both late and confused" {
  report = Report.new([travel(asha, orders_to(:tarapada, :lotus_mills, 3)[..each(1, 2)])])
  expect report.late == ["KL3"] and report.wrong_door == 0
  expect report.confusions is [only] and only.outcome is :late
}

test "a saved report comes back with its confusions and its clues" {
  report = Report.new([
    travel(asha, orders_to(:kesarpur, :lotus_mills, 3)),
    travel(tin("KS1", :kesarpur, :sagar_bank, 1), []),
    delivered(tin("KL2", :kesarpur, :lotus_mills, 2)),
  ])
  expect Report.from_stand_in(report.stand_in()) == report
}
