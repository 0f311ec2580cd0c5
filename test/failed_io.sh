#!/bin/sh
# Checks that the toy compositor says so when a read or a write fails.
. test/support/toy.sh
mkfifo "$out/pipe"

# Output may be lost at the last flush or an earlier one, in a session that never ends, or ahead of
# a line that isn't an event.
lost_output_is_reported() {
  head -c 1024 /dev/zero > "$out/large"
  for session in 'echo launch' 'yes launch | head -n 1000' 'yes launch' 'yes "#"' 'echo launch; echo wave'; do
    sh -c "$session" | ends_with 1 "can't write the output: No space left on device" > /dev/full
    sh -c "$session" | ends_with 1 "can't write the output: Bad file descriptor" >&-
    sh -c "$session" | (
      exec 3<> "$out/pipe" > "$out/pipe" 3<&-  # This leaves the pipe with no reader.
      ends_with 1 "can't write the output: Broken pipe"
    )
    sh -c "$session" | (
      ulimit -f 1
      ends_with 1 "can't write the output: File too large" >> "$out/large"
    )
  done
}

unreadable_input_is_reported() {
  ends_with 1 "can't read the input: Is a directory" < .
}

# A read may fail after any byte. The whole lines before it are carried out, and a part of one never
# is, since "open 12" isn't an event and "close 1" is the wrong one.
a_line_cut_short_is_dropped() {
  printf 'open 12 0\nclose 12\n' > "$out/session"
  for size in $(seq 0 "$(wc -c < "$out/session")"); do
    {
      head -c "$size" "$out/session" >&0
      dd iflag=nonblock count=0 status=none  # Now a read fails when the pipe is empty.
      ends_with 1 "can't read the input: Resource temporarily unavailable" > "$out/printed"
    } <> "$out/pipe"
    whole_lines=$(head -c "$size" "$out/session" | wc -l)
    head -n "$whole_lines" "$out/session" | "$out/compositor" | diff - "$out/printed"
  done
}

the_end_of_the_input_is_no_failure() {
  "$out/compositor" < /dev/null > "$out/printed" 2>&1
  test ! -s "$out/printed"
}

lost_output_is_reported
unreadable_input_is_reported
a_line_cut_short_is_dropped
the_end_of_the_input_is_no_failure
