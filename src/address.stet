// The places of an invented city. Their names are alike on purpose, so that a code made of
// initials works at first and then stops working.

pub table Station | title: Str {
  kesarwadi       | "Kesarwadi"
  kesarpur        | "Kesarpur"
  kamalganj       | "Kamalganj"
  moti_bandar     | "Moti Bandar"
  moti_naka       | "Moti Naka"
  mograwadi       | "Mograwadi"
  tarapada        | "Tarapada"
  tara_bandar     | "Tara Bandar"
  tulsiganj       | "Tulsiganj"
}

// Every station has a building of each name.
pub table Building | title: Str {
  lotus_mills      | "Lotus Mills"
  lotus_mansion    | "Lotus Mansion"
  laxmi_mills      | "Laxmi Mills"
  sagar_bhavan     | "Sagar Bhavan"
  sagar_bank       | "Sagar Bank"
  sitar_house      | "Sitar House"
  pearl_court      | "Pearl Court"
  pearl_press      | "Pearl Press"
  peacock_court    | "Peacock Court"
}

pub const highest_floor = 18

pub type Floor = Int where 1 <= it <= highest_floor

pub data Address { station: Station, building: Building, floor: Floor }

// The parts of an address, each with what the player chooses to get it right.
pub table Part | title: Str | choice: Str {
  station      | "Station"  | "train"
  building     | "Building" | "cart"
  floor        | "Floor"    | "floor"
}

// What an address says for one of its parts.
pub type Detail = station(Station) | building(Building) | floor(Floor)

pub spec fn Address.has(self, detail: Detail) -> Bool {
  match detail {
    :station(station) => station == @station
    :building(building) => building == @building
    :floor(floor) => floor == @floor
  }
}

pub fn Address.detail(self, part: Part) -> Detail {
  claim @has(result) and result.part() == part

  match part {
    :station => :station(@station)
    :building => :building(@building)
    :floor => :floor(@floor)
  }
}

pub fn Detail.part(self) -> Part {
  match self {
    :station(_) => :station
    :building(_) => :building
    :floor(_) => :floor
  }
}

pub fn Detail.title(self) -> Text {
  match self {
    :station(station) => station.title
    :building(building) => building.title
    :floor(floor) => "floor {floor}"
  }
}
