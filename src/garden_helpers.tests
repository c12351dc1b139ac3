// Builds and disturbs gardens, for the tests of several modules.
import ./garden { Delay, Garden, Lead }
import ./timer_queue { Lantern, LanternRange }
import ./timing { Strength, period }

pub const tenth = period / 10

// A new garden with a lantern for each delay. With no strength, it keeps the one it starts with.
pub fn garden_of(delays: [Delay], strength: Strength? = none) -> Garden {
  var garden = Garden.new()
  if strength is some(wanted) { garden.set_strength(wanted) }
  garden.add(delays)
  garden
}

pub fn evenly(count: Size) -> List<Delay> { List.filled_by(count, i => Delay(i * period / count)) }

pub fn lanterns(first: Lantern, last: Lantern) -> LanternRange { LanternRange { first, last } }
pub fn only(lantern: Lantern) -> LanternRange { lanterns(lantern, lantern) }

// A hurry that's too long stops at the clock's own tick.
pub fn hurry_at_most(edit garden: Garden, range: LanternRange, wanted: Int) {
  named = garden.queue.timers().filter(timer => range.has(timer.lantern))
  soonest = named.first() else return
  lead = Lead.of(min(wanted, Int(soonest.at - garden.now))) else return
  garden.hurry(range, lead)
}

// Brings the soonest of these lanterns to the clock's own tick, which may take two hurries.
pub fn hurry_to_now(edit garden: Garden, range: LanternRange) {
  for _ in 0..2 { hurry_at_most(edit garden, range, period / 2) }
}
