// An allocator that places each task's blocks so that a few aligned protection windows cover all of
// its memory and nobody else's.

pub module

import ./core/window

pub type Order = window.Order

pub type Window = window.Window
