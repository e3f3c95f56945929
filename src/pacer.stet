// Chooses bands that fit the pool, by what the earlier ones needed. NOTES.md has the rule.

import ./band { Band, Grain, Row }
import ./camera { Side }
import ./refusal { Refusal }
import ./spans { Crowded, PoolFull, Spans }

type Height = Int where it > 0

// The shape that the next band will be tried with, and how many bands have filled the pool.
pub type Pacer { band_height: Height, grain: Grain = :coarse, pub readonly retries: Int = 0 }

// The first band that's tried is the whole screen.
pub fn Pacer.new(height: Side) -> Pacer { Pacer { band_height: height } }

// Calls `resolve` with a band that starts at the row `top` and ends by the row `end`, and then with
// shorter or finer ones until it succeeds.
pub fn Pacer.fit(edit self, top: Row, end: Row, resolve: fn(Band) fails Crowded | PoolFull)
    fails Refusal {
  proved require top < end

  loop {
    decreases (@grain.bits, @band_height)

    band = Band { top, bottom: min(top + @band_height, end), grain: @grain }
    resolve(band) catch trouble {
      match trouble {
        Crowded(crowded) => @grain = crowded.grain
        PoolFull(_) if band.size() == 1 => fail Refusal.pool_full(top)
        PoolFull(_) => {
          @band_height = band.size() / 2
          @retries += 1
        }
      }

      continue
    }

    return
  }
}

// Lets the next band be taller if the one in `spans` had room to spare. Without this, one crowded
// row would make all the bands below it short.
pub fn Pacer.learn_from(edit self, spans: Spans) {
  if spans.is_mostly_unused() { @band_height = max(@band_height, spans.band.size() * 2) }
}
