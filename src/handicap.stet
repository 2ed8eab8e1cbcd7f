// How a result moves a start, which starts need a double, and who ends up as champion. These go by
// plain values, and starts.stet applies them to the saved rows.
import ./scoring { Start }

pub type Step = Int where 1 <= it <= 999, "Choose a step from 1 to 999."

pub type DoubleStart = Int where 2 <= it <= 9_999, "Choose a start from 2 to 9,999."
pub type Finish = any_dart | double_for_all | double_from(DoubleStart)

pub fn Finish.needs_double(self, start: Start) -> Bool {
  claim if self is :any_dart { not result }
  claim if self is :double_for_all { result == (start != 1) }
  claim if self is :double_from(shortest) { result == (start >= shortest) }

  // Nobody is given a game that they could never win.
  claim if result { start >= 2 }

  match self {
    :any_dart => false
    :double_for_all => start > 1
    :double_from(shortest) => start >= shortest
  }
}

// All that the landlord sets for a season but its name. So besides the limits and the steps, this
// holds the finish and the tick that carries starts over, and `==` compares those too.
pub data Limits {
  shortest: Start,
  opening: Start,
  longest: Start,
  win_step: Step,
  loss_step: Step,
  finish: Finish = :any_dart,
  carries_starts: Bool = false,
}
  where shortest <= opening <= longest,
    "The opening start has to be between the shortest and the longest."

// What's suggested for the first season.
pub const usual_limits = Limits {
  shortest: 201,
  opening: 301,
  longest: 701,
  win_step: 20,
  loss_step: 20,
}

pub fn Limits.allow(self, start: Start) -> Bool { @shortest <= start <= @longest }

pub fn Limits.next_start(self, start: Start, has_won: Bool) -> Start {
  claim @shortest <= result <= @longest
  claim if @shortest <= start <= @longest {
    result
      == if has_won { min(start + @win_step, @longest) } else { max(start - @loss_step, @shortest) }
  }

  // Winning never makes the next game easier, and losing never makes it harder.
  claim if @shortest <= start <= @longest {
    if has_won { result >= start } else { result <= start }
  }

  moved: Int = if has_won { start + @win_step } else { start - @loss_step }
  moved.clamp(@shortest, @longest)
}

// Returns whoever has the longest start. If there are several, they share the lead.
pub fn leaders(starts: Map<Text, Start>) -> List<Text> {
  claim every player: Text {
    result.has(player)
      == (starts.get(player) is some(own) and every _, other in starts { other <= own })
  }

  longest = starts.values().max()
  starts.keys().filter(player => starts.get(player) == longest)
}
