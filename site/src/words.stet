// The phrases and sentences in which the page describes a round.
import ./stacks { Ears }

pub table posture(ears: Ears) -> Str {
  :left  => "leaning left"
  :level => "straight up"
  :right => "leaning right"
}
