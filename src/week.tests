expect Tally { fed: 84, tins: 84 }.reputation().starts_with("Legend")
expect Tally { fed: 227, tins: 228 }.reputation().starts_with("Head Carrier")
expect Tally { fed: 0, tins: 84 }.reputation().starts_with("Lucky Dip")

fn rank(fed: Size, tins: Size) -> Text { Tally { fed, tins }.reputation().cut('.').0 }

// Both sides of each boundary. A share that falls just short isn't rounded up.
test rank {
  1000, 1000 => "Legend of the Line"
  999, 1000  => "Head Carrier"
  900, 1000  => "Head Carrier"
  899, 1000  => "Steady Hand"
  750, 1000  => "Steady Hand"
  749, 1000  => "Apprentice"
  500, 1000  => "Apprentice"
  499, 1000  => "Lucky Dip"
  0, 1000    => "Lucky Dip"
}
