// The straws' switch. The switch at a moment is the one that the step from that moment goes by.
//
// - At the newest moment, that step is still to come. The viewer has the say, and the page keeps
//   their choice in `playback.newest_switch`. It's the only one that can be flipped.
// - At an earlier moment, that step has been taken. What counts is the history's record of it, the
//   step's `Input`. A tool that changes the past makes that moment the newest, switch and all.

// It counts its flips, so that the blower notices even if it goes off and on between two steps.
pub data Switch { flips: Size = 0 }

pub fn Switch.is_on(self) -> Bool { @flips % 2 == 0 }

pub fn Switch.flipped(self) -> Switch {
  claim result.is_on() != @is_on()

  Switch { flips: @flips + 1 }
}
