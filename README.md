# Window Focus Arbiter
A library for C compositors that decides which window gets the keyboard and how windows stack.
