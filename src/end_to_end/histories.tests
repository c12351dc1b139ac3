// Generates what has happened to a garden before a test's own commands.
import ../timing { Strength }

pub type Few = Int where 1 <= it <= 4
pub type Percent = Int where 0 <= it <= 99

// None of these draws a random number, so an `add N` that follows is the first to.
pub type Step = add(Few, Percent) | replace_first(Percent) | flashes(Few) | nudge(Strength) | settle
pub type History = List<Step> where it.size <= 5

pub fn script_of(history: History) -> Text {
  var script = "add 2 at 30", first = 1
  for step in history {
    script.add(match step {
      :add(count, percent) => "; add {count} at {percent}"
      :replace_first(percent) => "; remove {first}; add at {percent}"
      :flashes(count) => "; flashes {count}"
      :nudge(strength) => "; nudge {strength}"
      :settle => "; settle within 50"
    })

    if step is :replace_first(_) { first += 1 }
  }

  script
}
