// The stretches that an app blacks out, and what makes a list of them fit to draw.

import ./characters { is_between_characters }

// The bytes from `start` up to, but not including, `end`. An app that saves one records which
// module declares it, so moving this would make the app accept its saved types again.
pub data Stretch { start: Size, end: Size } where start < end

// Each stretch is a valid slice of the text, and some visible text separates it from the next.
pub spec fn can_be_drawn(stretches: [Stretch], text: Str) -> Bool {
  are_apart(stretches) and every stretch in stretches {
    stretch.end <= text.size and text.is_boundary(stretch.start) and text.is_boundary(stretch.end)
  }
}

pub spec fn are_apart(stretches: [Stretch]) -> Bool {
  every j in 0..stretches.size {
    every i in 0..j { stretches[i].end < stretches[j].start }
  }
}

pub spec fn Stretch.has(self, at: Int) -> Bool { @start <= at < @end }

pub spec fn covers(stretches: [Stretch], at: Int) -> Bool {
  any stretch in stretches { stretch.has(at) }
}

pub spec fn splits_no_character(stretches: [Stretch], text: Str) -> Bool {
  every stretch in stretches {
    is_between_characters(text, stretch.start) and is_between_characters(text, stretch.end)
  }
}

pub spec fn end_of(stretches: [Stretch]) -> Size { stretches.last()?.end else 0 }
