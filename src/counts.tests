import random
import ./shortcut { every_trial, has_trial }

test "the counts are those of the chosen trials taken one at a time" (
  seed: u32,
  trials: u64,
  critical: [u64; 11],
) {
  var rng = random.new(seed)
  hours = Hours { start: 0, end: [1, 7, 480, 1440][rng.below(4)] }
  spread = [3, 300, 65_535][rng.below(3)]
  earliest = [0, 65_535 - spread][rng.below(2)]
  deadline = earliest + rng.below(spread + 2)
  var finish = [u16(0); width], counts = Counts.new(11, deadline, hours)
  for edit minutes in finish { minutes = u16(earliest + rng.below(spread + 1)) }
  counts.add(trials, finish, critical)

  chosen = List.filled_by(width, lane => lane).filter(lane => has_trial(trials, lane))
  late = chosen.filter(lane => finish[lane] > deadline)
  expect (counts.trials, counts.late) == (chosen.size, late.size)
  for arc, set in critical {
    expect counts.critical[arc] == chosen.count(lane => has_trial(set, lane))
    expect counts.critical_when_late[arc] == late.count(lane => has_trial(set, lane))
  }

  var by_day = Map<Int, Int>()
  for lane in chosen { by_day.increment(hours.day_of(finish[lane])) }
  for day, count in by_day { expect counts.finishes[day] == count }
  expect counts.finishes.sum() == chosen.size
}

test "a trial that ends as the day does is finished on that day, batch after batch" {
  var counts = Counts.new(0, 1 << 32, Hours { start: 0, end: 10 }), finish = [u16(20); width]
  (finish[0], finish[63]) = (0, 21)
  counts.add(every_trial, finish, [])
  counts.add(every_trial, [10; width], [])
  expect counts.finishes == [65, 62, 1]
  expect counts.late == 0
}
