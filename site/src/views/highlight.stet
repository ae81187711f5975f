// The area that the pointer is on, which stands out in every drawing at once.
import ../rules/area { Letter }
import ../session

var pointed: Letter? = none

pub fn point_at(letter: Letter?) { @pointed = letter }

// An area can be removed from under the pointer, and the rest mustn't stay dim then.
live current = if @pointed is some(it) and session.exercise.position(it) is not none {
  @pointed
} else {
  none
}

pub fn is_dimmed(other: Letter) -> Bool { @current is not none and @current != other }
