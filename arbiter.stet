// Decides which window gets the keyboard, and how windows stack.

pub module
