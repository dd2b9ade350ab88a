// How the simulated guests behave. The console never sees any of this ahead of time.
import random
import ./clock { closing, slot_minutes, slot_start }
import ./party { PartySize }
import ./pass { Pass }

pub table Crowd | label: Str        | parties_an_hour: Int | seed: Int {
  quiet         | "Quiet Tuesday"   | 430                  | 2
  busy          | "Summer Saturday" | 600                  | 6
  packed        | "Holiday crush"   | 820                  | 9
}

// A party that walks up to the entrance. It takes a return time that's at most `slot_patience`
// minutes away. Failing that, it stands in line if the sign says at most `line_patience`.
pub data Arrival { size: PartySize, slot_patience: Int, line_patience: Int }

const percent_by_hour = [100, 110, 105, 100, 105, 100, 90, 85, 70, 50]
const party_sizes: List<PartySize> = [1, 1, 1, 1, 2, 2, 2, 2, 2, 2, 2, 3, 3, 3, 4, 4, 4, 4, 5, 6]

// The crowd that runs in at opening is as large as this many ordinary minutes bring.
const opening_rush = 10

// Each minute has its own generator, so the same guests come whatever the manager does.
pub fn Crowd.arrivals(self, now: Size) -> List<Arrival> {
  if now >= closing { return [] }
  var rng = random.stream(@seed, now)
  minutes = if now == 0 { opening_rush } else { 1 }
  average = minutes * @parties_an_hour * percent_by_hour[now / 60] / 60

  // The average is in hundredths of a party, and a minute strays from it by up to a half.
  count = (rng.between(average / 2, average * 3 / 2) + 50) / 100
  List.filled_by(count, _ => Arrival {
    size: party_sizes[rng.below(party_sizes.size)],
    slot_patience: if rng.chance(0.55) { rng.between(30, 150) } else { 0 },
    line_patience: rng.between(15, 95),
  })
}

// Whether a party is at the return gate with its pass. Its habits are scrambled from its id.
// `reopens_at` is when the latest stop ended, or is due to.
pub fn has_come_back(pass: Pass, now: Int, reopens_at: Int) -> Bool {
  id = pass.party.id.abs()
  if pass.is_all_day { return now >= min(reopens_at + id * 37 % 80, closing - 1) }
  has_forgotten = id % 17 == 0 and not pass.party.is_yours and not pass.is_sent_out
  not has_forgotten and now >= slot_start(pass.slot) + id * 7 % slot_minutes
}
