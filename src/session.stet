// Carries out commands on a garden, and prints what happens in the words that display.stet gives.
import random
import system { Stdout }
import tasks
import ./command { Command, Mistake }
import ./display
import ./evenness
import ./garden { Count, Delay, Garden, Lead, random_delays }
import ./settling
import ./timer_queue { Lantern, LanternRange, Timer }
import ./timing { Strength }
import ./trials { Newcomers }

// How long each strip of a run is shown to someone who's watching, before the next is drawn.
const frame_time = 80ms

pub type Session { garden: Garden, rng: random.Rng, is_watched: Bool, pub readonly has_quit: Bool }
  // The garden's own claims wouldn't stop a command from swapping it for a new or an earlier one.
  claim every method { @garden.now >= old @garden.now }
  claim every method {
    every lantern: Lantern {
      if (old @garden).was_removed(lantern) { @garden.was_removed(lantern) }
    }
  }

pub fn Session.new(seed: Int, is_watched: Bool) -> Session {
  Session { garden: Garden.new(), rng: random.new(seed), is_watched, has_quit: false }
}

// Runs a line's commands in turn, as far as the first mistake.
pub fn Session.run_line(edit self, line: Str) {
  for text in line.split(';') {
    if command.parse(text) is some(parsed) { @carry_out(parsed) }
    if @has_quit { return }
  }
}

fn Session.carry_out(edit self, parsed: Command) {
  // A mistake changes nothing.
  claim if fails {
    @garden == old @garden and identical(@rng, old @rng) and @has_quit == old @has_quit
  }

  // A comparison leaves no trace.
  claim if parsed is :compare(_, _, _) { identical(self, old self) }

  // None of its output is left in a buffer, where Ctrl-C during a later command would lose it.
  claim after Console.print(_) returned _ { Stdout.flush called }

  match parsed {
    :add(count, delay) => @add(count, delay)
    :remove(range) => @remove(range)
    :hurry(range, lead) => @hurry(range, lead)
    :nudge(strength) => @nudge(strength)
    :watch(rounds) => @watch(rounds)
    :run(rounds) => @run(rounds)
    :settle(limit) => @settle(limit)
    :compare(strengths, newcomers, limit) => @compare(strengths, newcomers, limit)
    :list => @list()
    :flashes(count) => @flashes(count)
    :help => Console.print(command.help)
    :quit => @has_quit = true
  }

  flush()
}

fn Session.add(edit self, count: Count, delay: Delay?) {
  @need_room(count, @garden.strength)
  first = @garden.next_lantern
  delays = if delay is some(ticks) {
    List.filled(count, ticks)
  } else {
    random_delays(edit @rng, count)
  }

  @garden.add(delays)
  added = LanternRange { first, last: first + count - 1 }
  Console.print(display.added_line(added, @garden))
  @draw()
}

fn Session.remove(edit self, range: LanternRange) {
  // It's a mistake only if none of them is living. Either way, none is afterwards.
  claim fails
    == not any timer in (old @garden).queue.items() { range.first <= timer.lantern <= range.last }
  claim every lantern: Lantern {
    @garden.is_living(lantern)
      == ((old @garden).is_living(lantern) and not (range.first <= lantern <= range.last))
  }

  size_before = @garden.size()
  @garden.remove(range)
  removed = size_before - @garden.size()
  if removed == 0 { fail Mistake { message: display.none_living(range) } }
  Console.print(display.removed_line(removed, @garden))
  @draw()
}

fn Session.hurry(edit self, range: LanternRange, lead: Lead) {
  // It's a mistake only if none of them is living, or if one would be due in the past.
  spec named =
    (old @garden).queue.items().filter(timer => range.first <= timer.lantern <= range.last)
  claim fails == (named.is_empty() or named.any(timer => timer.at - lead < old @garden.now))

  // It moves those lanterns and no others, runs no flash, and draws no random number.
  claim every timer in (old @garden).queue.items() {
    if succeeds and range.first <= timer.lantern <= range.last {
      @garden.queue.has(Timer { at: timer.at - lead, lantern: timer.lantern })
    } else {
      @garden.queue.has(timer)
    }
  }

  claim @garden.ran_on_from(old @garden) and @garden.now == old @garden.now
  claim @garden.flash_count == old @garden.flash_count and identical(@rng, old @rng)

  timers = @garden.queue.timers().filter(timer => range.has(timer.lantern))
  soonest = timers.first() else fail Mistake { message: display.none_living(range) }
  wait = Int(soonest.at - @garden.now)
  if lead > wait {
    fail Mistake { message: display.due_too_soon(soonest.lantern, wait) }
  }

  @garden.hurry(range, lead)
  Console.print(display.hurried_line(timers.size))
  @draw()
}

fn Session.nudge(edit self, wanted: Strength?) {
  // It's a mistake only to weaken the nudge in a crowd, and no timer moves.
  claim fails == (wanted is some(strength) and strength < 50 and (old @garden).size() > 10_000)
  claim if succeeds { @garden.strength == (wanted else old @garden.strength) }
  claim @garden.queue == old @garden.queue and @garden.watcher == old @garden.watcher

  if wanted is some(strength) {
    @need_room(0, strength)
    @garden.set_strength(strength)
  }

  Console.print(display.strength_line(@garden.strength))
}

fn Session.watch(edit self, rounds: Count) {
  @need_lanterns()
  Console.print(display.heading())
  for _ in 0..rounds {
    @garden.run_round()
    draw_frame(@garden, @is_watched)
  }
}

fn Session.run(edit self, rounds: Count) {
  @need_lanterns()
  flashes_before = @garden.flash_count
  for _ in 0..rounds { @garden.run_round() }
  Console.print(display.ran_line(rounds, @garden.flash_count - flashes_before))
  @draw()
}

// A crowd takes thousands of rounds, so this draws only rounds 1, 2, 4, 8 and so on, and the last.
fn Session.settle(edit self, limit: Count?) {
  claim fails == ((old @garden).size() == 0)

  // Unless it has used up its rounds, the garden has settled.
  spec start = (old @garden).flash_count
  claim if limit is some(most) { @garden.flash_count <= start + most * @garden.size() }
  claim if succeeds {
    evenness.is_settled(@garden)
      or (limit is some(most) and @garden.flash_count == start + most * @garden.size())
  }

  @need_lanterns()
  flashes_before = @garden.flash_count
  Console.print(display.heading())
  outcome = settling.settle(edit @garden, limit, (round, so_far) => {
    if round.is_power_of_two() { draw_frame(so_far, @is_watched) }
  })

  @draw()
  Console.print(display.outcome_line(outcome, @garden.flash_count - flashes_before))
}

fn Session.compare(self, strengths: [Strength], newcomers: Newcomers?, limit: Count?) {
  // A mistake in any trial is found before anything is printed.
  claim if fails { Console.print never called }

  if newcomers is none { @need_lanterns() }

  // The weakest has the least room.
  @need_room(newcomers?.count else 0, strengths.min() else panic("there's a strength"))
  print_now(display.comparison_heading())
  for strength in strengths {
    summary = trials.summarize(trials.run(@garden, strength, newcomers, limit))
    print_now(display.comparison_row(strength, summary))
  }
}

fn Session.list(self) {
  if @garden.size() == 0 { Console.print(display.empty_garden_line) }
  for timer in @garden.queue.timers() { Console.print(display.timer_line(timer)) }
}

fn Session.flashes(edit self, count: Count) {
  @need_lanterns()
  for _ in 0..count { Console.print(display.flash_line(@garden.flash())) }
}

fn Session.draw(self) { Console.print(display.row(@garden)) }

fn draw_frame(garden: Garden, is_watched: Bool) {
  // It's written out at once, since the next strip may be hours away.
  claim after Console.print(_) returned _ { Stdout.flush called }

  print_now(display.row(garden))
  if is_watched { _ = tasks.sleep(frame_time) }
}

fn print_now(line: Str) {
  Console.print(line)
  flush()
}

// If output is lost, the runtime says so and exits with 101.
fn flush() { _ = Stdout.flush() }

// The clock only moves from flash to flash, so it can't run in an empty garden.
fn Session.need_lanterns(self) {
  if @garden.size() == 0 { fail Mistake { message: display.no_lanterns } }
}

// Fails unless the garden's lanterns and these newcomers are few enough for this strength.
fn Session.need_room(self, newcomers: Int, strength: Strength) {
  if newcomers > @garden.room_at(strength) { fail Mistake { message: display.no_room(strength) } }
}
