// Bubbles are known by number, and a number is used again once its bubble has gone.

pub const id_count = 1024

// Whatever can fill a part of the frame: a bubble, or the open air.
pub type Id = u16 where it < id_count
pub type BubbleId = u16 where 1 <= it < id_count

pub const open_air: Id = 0
pub const bubble_ids: List<BubbleId> = List.filled_by(id_count - 1, index => u16(index + 1))
