// A reading as a line's conditions see it, and which of its SGs each condition goes by.
import ./times { Minute }
import ./units { Gravity }

// `logged_sg` is always what the reading's row says. `judged_sg` is what its line makes of that:
// the smoothed SG if the line has `smooth`, and otherwise the same. Stability goes by `judged_sg`
// alone.
pub data JudgedReading { time: Minute, logged_sg: Gravity, judged_sg: Gravity }

pub fn JudgedReading.unsmoothed(time: Minute, gravity: Gravity) -> JudgedReading {
  JudgedReading { time, logged_sg: gravity, judged_sg: gravity }
}

// `SG<` and `SG<=` need both SGs to meet their limit, so the higher one decides. A median may be
// low just because of older readings, such as a sensor's time in sanitizer before the batch began.
pub fn JudgedReading.higher_sg(self) -> Gravity { max(@logged_sg, @judged_sg) }

pub spec fn in_order(readings: [JudgedReading]) -> Bool {
  every later in 0..readings.size {
    every earlier in 0..later { readings[earlier].time <= readings[later].time }
  }
}
