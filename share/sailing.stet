// How long the boat needs between villages.

pub type SailingMinutes = Int where 1 <= it <= 2_880, "Enter from 1 to 2,880 minutes."

// The sailing time between two villages, by their ids. It's the same in both directions.
pub data Crossing { from: Text, to: Text, minutes: SailingMinutes }

// Returns none if nobody has entered a time, since a guess could send the boat off too late.
pub fn minutes_between(crossings: [Crossing], from: Str, to: Str) -> Int? {
  claim if from == to { result == 0 }
  claim if from != to {
    (result is none) == not crossings.any(it => it.joins(from, to))
  }

  claim if from != to and result is some(minutes) {
    crossings.any(it => it.joins(from, to) and it.minutes == minutes)
  }

  if from == to { return 0 }
  for crossing in crossings {
    if crossing.joins(from, to) { return crossing.minutes }
  }

  none
}

fn Crossing.joins(self, a: Str, b: Str) -> Bool {
  // Every claim about sailing time goes by this, so none of them would notice another pair's time.
  claim result == ((@from, @to) == (a, b) or (@to, @from) == (a, b))

  (@from == a and @to == b) or (@from == b and @to == a)
}

const known: List<Crossing> = [Crossing { from: "vik", to: "nes", minutes: 40 }]

expect minutes_between(known, "vik", "nes") == 40 and minutes_between(known, "nes", "vik") == 40
expect minutes_between(known, "vik", "dal") is none and minutes_between([], "vik", "vik") == 0
