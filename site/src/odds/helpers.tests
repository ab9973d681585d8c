import ./distribution { Distribution }

pub fn die(sides: u8) -> Distribution { Distribution.fair_die(sides) }

// Lists every result with its chance, as in "1: 1/2, 2: 1/2".
pub fn listed(odds: Distribution) -> Text {
  totals = List.filled_by(odds.ways.size, at => odds.lowest + at)
  totals.map(total => "{total}: {odds.exactly(total).fraction()}").join(", ")
}
