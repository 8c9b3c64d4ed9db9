// The map under the sorting desk, which accounts for every tin. It has a line for each station.
import extra/term_ui as ui
import extra/tui { Frame, Style }
import ./address { Detail, Station }
import ./journey { Place, Vehicle }
import ./look
import ./roster { max_mark_size }
import ./rush { Lid }

// The map's columns, from left to right.
table Leg  | title: Str | heading_column: Int | column: Int | width: Int {
  terminus | "Terminus" | 0                   | 0           | 1
  train    | "Trains"   | 13                  | 1           | 21
  station  | "Stations" | 23                  | 35          | 3
  cart     | "Carts"    | 38                  | 38          | 9
  lobby    | "Lobbies"  | 48                  | 48          | 11
  lift     | "Lifts"    | 60                  | 60          | 8
  door     | "Doors"    | 69                  | 69          | 9
}

const station_name_column = 23

// The column of the map that a place is in, and whose line it's on.
fn locate(place: Place) -> (Leg, Station?) {
  match place {
    :at(:terminus) => (:terminus, none)
    :on(:train(station) | :train_back(station), _) => (:train, station)
    :at(:station(station)) => (:station, station)
    :on(:cart(station, _) | :cart_back(station, _), _) => (:cart, station)
    :at(:lobby(station, _)) => (:lobby, station)
    :on(:lift(door), _) => (:lift, door.station)
    :delivered(door) => (:door, door.station)
  }
}

pub fn show(lids: [Lid], stations: [Detail]) {
  served = Station.all.filter(station => stations.has(:station(station)))
  ui.panel("Where the tins are", height: :fill, () => ui.canvas((edit frame) => {
    for leg in Leg.all {
      count = lids.count(lid => locate(lid.place).0 == leg)
      frame.put(
        leg.heading_column,
        0,
        "{leg.title} {count}",
        if count > 0 { look.strong } else { look.faint },
      )
    }

    for index, station in served {
      frame.put(0, index + 1, if index + 1 == served.size { "╚" } else { "╠" }, look.faint)
      draw_line(
        edit frame,
        index + 1,
        station,
        lids.filter(lid => locate(lid.place).1 == some(station)),
      )
    }
  }))
}

fn draw_line(edit frame: Frame, row: Int, station: Station, lids: [Lid]) {
  frame.put(Leg.train.column, row, "═".repeat(Leg.train.width), look.faint)
  frame.put(station_name_column, row, station.title, Style {})
  frame.put(Leg.cart.column, row, "┄".repeat(Leg.cart.width), look.faint)

  for leg in [Leg.station, Leg.lobby, Leg.lift, Leg.door] {
    count = lids.count(lid => locate(lid.place).0 == leg)
    stack = if count <= leg.width { "▪".repeat(count) } else { "×{count}" }
    frame.put(leg.column, row, stack, look.brass)
  }

  for leg in [Leg.train, Leg.cart] {
    // Marks that overlapped would read as some other mark, so only the last to leave is spelled
    // out.
    riders = lids.filter(lid => locate(lid.place).0 == leg)
    for lid in riders { draw_rider(edit frame, row, leg, lid.place, "") }
    if riders.max_by(lid => trip(lid.place).1) is some(lid) {
      draw_rider(edit frame, row, leg, lid.place, lid.mark)
    }
  }
}

fn trip(place: Place) -> (Vehicle, Size) {
  :on(vehicle, ticks_left) = place else panic("the tin isn't on a vehicle")
  (vehicle, ticks_left)
}

fn draw_rider(edit frame: Frame, row: Int, leg: Leg, place: Place, label: Str) {
  (vehicle, ticks_left) = trip(place)
  to_go = (leg.width - max_mark_size - 1) * ticks_left / vehicle.trip_ticks()
  if vehicle is :train_back(_) | :cart_back(_, _) {
    frame.put(leg.column + to_go, row, "◂{label}", look.paint)
  } else {
    frame.put(leg.column + leg.width - 1 - to_go - label.size, row, "{label}▸", look.paint)
  }
}
