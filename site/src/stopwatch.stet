// How much time has really passed since the page opened, which neither clock says by itself.
import ./clocks { Reading }
import ./visit { Time }

// A browser blurs each clock in its own way, so they can disagree by this much without any sleep.
const blur = 250

pub type Stopwatch { last: Reading, pub readonly time: Time = 0 }

pub fn Stopwatch.new(start: Reading) -> Stopwatch {
  claim result.last == start and result.time == 0

  Stopwatch { last: start }
}

pub fn Stopwatch.advance(edit self, now: Reading) {
  require now.steady >= @last.steady
  spec awake = now.steady - old @last.steady
  spec by_date = now.date - old @last.date
  claim @last == now

  // No wait is lost, whether the device slept or its date was set back.
  claim @time - old @time >= max(awake, by_date - 250)

  // No time is made up, and small differences between the clocks don't add up from frame to frame.
  claim @time - old @time <= max(awake, by_date)
  claim if by_date <= awake + 250 { @time - old @time == awake }

  // A date that's set forward can't be told from a sleep, so it counts too.
  (steady_gap, date_gap) = (now.steady - @last.steady, now.date - @last.date)
  @time += if date_gap > steady_gap + blur { date_gap } else { steady_gap }
  @last = now
}
