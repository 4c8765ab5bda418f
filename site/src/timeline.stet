// The part of the foam's life that can be gone back to. A moment is a number of steps since 0:00.

pub data Timeline { start: Size = 0, shown: Size = 0, newest: Size = 0 }
