// A peer's traffic over the last thirty days, hour by hour.
import bytes { Bytes }
import ./counters { Delta }
import ./traffic { max_samples, Traffic }

pub const window_hours = 30 * 24

// Whole hours since 1970, in UTC. The range is a Moment's.
pub type Hour = Int where -160_127_987 <= it <= 160_127_986

pub fn hour_of(moment: Moment) -> Hour {
  claim 0 <= moment.micros() - result * 60 * 60 * 1_000_000 < 60 * 60 * 1_000_000

  moment.micros().floor_div(3_600_000_000)
}

pub fn start_of(hour: Hour) -> Moment { Moment.epoch() + 1h * hour }

data Bucket { hour: Hour, traffic: Traffic }

// An hour with no samples has no bucket.
pub type Window { buckets: List<Bucket> = [] }

pub Window is Bytes

pub fn Window.new() -> Window { Window {} }

pub spec fn Window.is_empty(self) -> Bool { @buckets.is_empty() }

pub type Measure = inbound | outbound | samples

pub spec fn amount(traffic: Traffic, measure: Measure) -> Int {
  match measure {
    :inbound => traffic.inbound.value()
    :outbound => traffic.outbound.value()
    :samples => traffic.samples
  }
}

spec fn sum_since(buckets: [Bucket], hour: Int, measure: Measure) -> Int {
  buckets.sum(bucket => if bucket.hour > hour { amount(bucket.traffic, measure) } else { 0 })
}

// All that was added since the end of this hour, and hasn't been forgotten.
pub spec fn Window.counted_since(self, hour: Int, measure: Measure) -> Int {
  sum_since(@buckets, hour, measure)
}

// Whether any sample was counted in this hour, even one that added no bytes.
pub fn Window.has_samples_in(self, hour: Hour) -> Bool {
  claim result == (@counted_since(hour - 1, :samples) > @counted_since(hour, :samples))

  @buckets.any(bucket => bucket.hour == hour and bucket.traffic.samples > 0)
}

// Whether no sample was counted in the window whose last hour is `now`.
pub fn Window.has_expired(self, now: Hour) -> Bool {
  claim result == (@counted_since(now - 720, :samples) == 0)
  claim every hour: Int {
    every measure: Measure {
      if result and hour >= now - 720 { @counted_since(hour, measure) == 0 }
    }
  }

  not @buckets.any(bucket => bucket.hour > now - window_hours and bucket.traffic.samples > 0)
}

pub fn Window.add(edit self, now: Hour, delta: Delta) {
  // The delta is added once, and in its own hour.
  claim every hour: Int {
    every measure: Measure {
      @counted_since(hour, measure)
        == (old self).counted_since(hour, measure)
          + if now > hour { amount(Traffic.of(delta), measure) } else { 0 }
    }
  }

  last = @buckets.size - 1
  if last >= 0 and @buckets[last].hour == now {
    @buckets[last].traffic = @buckets[last].traffic.plus(Traffic.of(delta))
  } else {
    @buckets.push(Bucket { hour: now, traffic: Traffic.of(delta) })
  }
}

// The traffic of the window whose last hour is `now`.
pub fn Window.total(self, now: Hour) -> Traffic {
  require @buckets.sum(bucket => bucket.traffic.samples) <= max_samples
  claim never panics
  claim every measure: Measure {
    amount(result, measure) == @counted_since(now - 720, measure)
  }

  var total = Traffic.new()
  for index, bucket in @buckets {
    invariant total.samples + @buckets[index..].sum(rest => rest.traffic.samples) <= max_samples

    if bucket.hour > now - window_hours { total = total.plus(bucket.traffic) }
  }

  total
}

// Frees the hours that no window from `now` on will hold.
pub fn Window.forget_expired(edit self, now: Hour) {
  claim every hour: Int {
    every measure: Measure {
      if hour >= now - 720 {
        @counted_since(hour, measure) == (old self).counted_since(hour, measure)
      }
    }
  }

  claim every bucket in @buckets { bucket.hour > now - 720 }

  @buckets.retain(bucket => bucket.hour > now - window_hours)
}
