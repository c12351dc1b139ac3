// There are few times and few lanterns to name, so that ties and hits are common.
type Small = Int where 0 <= it <= 7

type Step =
  | add(Small)
  | add_all(List<Small>)
  | pop
  | reschedule(which: u8, at: Small)
  | bring_forward(first: Small, last: Small, ticks: Small)
  | cancel(first: Small, last: Small)

test "it agrees with a list that's sorted after every step" (steps: List<Step>) {
  var queue = TimerQueue.new(), model = List<Timer>(), count = 0
  for step in steps {
    match step {
      :add(at) => {
        queue.add_moving_split(Timer { at, lantern: count })
        model.push(Timer { at, lantern: count })
        count += 1
      }
      :add_all(times) => {
        timers = List.filled_by(times.size, i => Timer { at: times[i], lantern: count + i })
        queue.add_all(timers)
        model.extend(timers)
        count += times.size
      }
      :pop => {
        expect queue.pop() == model.first()
        if not model.is_empty() { model.remove(0) }
      }
      :reschedule(which, at) => if not model.is_empty() {
        edit timer = model[Int(which) % model.size]
        queue.reschedule(timer, at)
        timer.at = at
      }
      :bring_forward(first, last, ticks) => {
        queue.bring_forward(LanternRange { first, last }, ticks)
        for edit timer in model {
          if first <= timer.lantern <= last { timer.at -= ticks }
        }
      }
      :cancel(first, last) => {
        queue.cancel(LanternRange { first, last })
        model.retain(timer => not (first <= timer.lantern <= last))
      }
    }

    model.sort_by(timer => (timer.at, timer.lantern))
    expect queue.timers() == model
  }
}

test "timers on the same tick come out by number, however they went in" {
  var queue = TimerQueue.new()
  for lantern in [2, 3, 1] { queue.add_moving_split(Timer { at: 5, lantern }) }
  for lantern in [1, 2, 3] { expect queue.pop() == Timer { at: 5, lantern } }
  expect queue.pop() is none
}
