// The working week, and the pay and the name that a player earns by it.

pub const weekdays = ["Monday", "Tuesday", "Wednesday", "Thursday", "Friday", "Saturday"]

const rupees_per_lunch = 50

// The weekday and the week of a day of the game, counting from 1.
pub fn date(day: Size) -> Text {
  days_done = day - 1
  "{weekdays[days_done % weekdays.size]}, week {days_done / weekdays.size + 1}"
}

// How many lunches reached the right door, in a day or in several.
pub data Tally { fed: Size, tins: Size }

pub fn Tally.total(days: [Tally]) -> Tally {
  Tally { fed: days.sum(day => day.fed), tins: days.sum(day => day.tins) }
}

pub fn Tally.rupees(self) -> Int { @fed * rupees_per_lunch }

pub fn Tally.reputation(self) -> Str {
  require @tins > 0

  match 100 * @fed / @tins {
    100 => "Legend of the Line. Professors come to study your lids."
    90..=99 => "Head Carrier. Offices set their clocks by you."
    75..=89 => "Steady Hand. Only a few customers keep biscuits in a drawer."
    50..=74 => "Apprentice. Lunch is likelier than not."
    else => "Lucky Dip. Nobody knows whose lunch is coming, or when."
  }
}
