#!/bin/sh
set -eu
# Builds the library for C, and runs its C callers. It runs in the package's folder.

out=$(mktemp -d)
trap 'rm -r "$out"' EXIT
stet build --lib c arbiter.stet -o "$out"

compile() {
  cc -std=gnu11 -O2 -Wall -Wextra -Werror -iquote "$out" "$@" "$out/libarbiter.a" -pthread
}

# A session's indented lines are what the compositor should print for the others.
compile hosts/c/compositor.c -o "$out/compositor"
for session in hosts/c/session.txt test/sessions/*.txt; do
  grep -v '^ ' "$session" | "$out/compositor" > "$out/printed"
  diff "$session" "$out/printed"
done

for line in 'wave' 'click' 'click -1' 'click 4294967296' 'open 1 2 3 4' 'minimize' 'desktop 1' \
    'lower' 'lower 1 2' ' '; do
  status=0
  echo "$line" | "$out/compositor" > /dev/null 2> "$out/error" || status=$?
  test "$status" = 2
  test "$(cat "$out/error")" = "line 1 isn't an event"
done

# Runs the compositor on the caller's input and output, and checks its status and its complaint.
ends_with() {
  status=0
  timeout 20 "$out/compositor" 2> "$out/error" || status=$?
  if [ "$status" != "$1" ] || ! echo "$2" | cmp -s - "$out/error"; then
    echo "expected $1 and '$2', but got $status and '$(cat "$out/error")'" >&2
    return 1
  fi
}

echo launch | ends_with 1 "can't write the output: No space left on device" > /dev/full
ends_with 1 "can't read the input: Is a directory" < .

# Lost output is reported however it's lost: at the last flush or an earlier one, in a session that
# never ends, or ahead of a line that isn't an event.
mkfifo "$out/pipe"
head -c 1024 /dev/zero > "$out/large"
for session in 'echo launch' 'yes launch | head -n 1000' 'yes launch' 'yes "#"' 'echo launch; echo wave'; do
  sh -c "$session" | ends_with 1 "can't write the output: No space left on device" > /dev/full
  sh -c "$session" | ends_with 1 "can't write the output: Bad file descriptor" >&-
  sh -c "$session" | (
    exec 3<> "$out/pipe" > "$out/pipe" 3<&-  # This leaves the pipe with no reader.
    ends_with 1 "can't write the output: Broken pipe"
  )
  sh -c "$session" | (
    ulimit -f 1
    ends_with 1 "can't write the output: File too large" >> "$out/large"
  )
done

# A read may fail after any byte. The whole lines before it are carried out, and a part of one never
# is, since "open 12" isn't an event and "close 1" is the wrong one.
printf 'open 12 0\nclose 12\n' > "$out/session"
for size in $(seq 0 "$(wc -c < "$out/session")"); do
  {
    head -c "$size" "$out/session" >&0
    dd iflag=nonblock count=0 status=none  # Now a read fails when the pipe is empty.
    ends_with 1 "can't read the input: Resource temporarily unavailable" > "$out/printed"
  } <> "$out/pipe"
  whole_lines=$(head -c "$size" "$out/session" | wc -l)
  head -n "$whole_lines" "$out/session" | "$out/compositor" | diff - "$out/printed"
done

# Prints the compositor's answers, without the lines that it echoed.
answers() { sed -n '/^  /p' "$@"; }

# Checks that a session stops at a line, having carried out just the lines before it.
stops_at() {
  ends_with 2 "line $1 isn't an event" < "$out/session" > "$out/printed"
  head -n "$(($1 - 1))" "$out/session" | "$out/compositor" | answers > "$out/expected"
  answers "$out/printed" | diff "$out/expected" -
}

# A stray carriage return or a zero byte spoils its whole line.
printf 'open 1 0\nopen 12 0\nclose 1\0\0' > "$out/session"; stops_at 3
printf 'launch\n\0\ntype\n' > "$out/session"; stops_at 2
printf 'launch\ropen 1 0 1\rtype\r' > "$out/session"; stops_at 1
printf '# note\rlaunch\n' > "$out/session"; stops_at 1
printf '\rlaunch\n' > "$out/session"; stops_at 1

# One carriage return at the end of a line is ignored.
printf 'launch\r\n\r\nopen 1 0 1\r\ntype\r' | "$out/compositor" > "$out/printed"
printf '%s\n' 'launch' '  launch: 1' '' 'open 1 0 1' '  restack: 1' '  focus: 1' \
  'type' '  the key goes to 1' | diff - "$out/printed"

# Tabs, extra spaces, leading zeros and the greatest number are all accepted.
printf 'launch\nopen\t4294967295  00 01 \ntype' | "$out/compositor" > "$out/printed"
printf '  %s\n' 'launch: 1' 'restack: 4294967295' 'focus: 4294967295' \
  'the key goes to 4294967295' > "$out/expected"
answers "$out/printed" | diff "$out/expected" -

# A line is carried out whole or not at all. Put a byte that's in no event anywhere in an event, and
# none of it is carried out. A comment is spoiled only by a carriage return or a zero byte.
damage() {
  for at in $(seq 0 "${#1}"); do
    before=$(printf %s "$1" | head -c "$at")
    for ending in '' '\r' '\ntype\n' '\r\ntype\n'; do
      printf "open 1 0\nopen 12 0\n%s\\$2%s$ending" "$before" "${1#"$before"}" > "$out/session"
      case "$2 $at $ending" in
        "015 ${#1} " | "015 ${#1} \n"*)  # That's the carriage return that may end a line.
          "$out/compositor" < "$out/session" > "$out/printed"
          printf "open 1 0\nopen 12 0\n%s${ending:-\n}" "$1" | "$out/compositor" | diff - "$out/printed" ;;
        *) stops_at 3 ;;
      esac
    done
  done
}

for byte in $(printf '%03o ' $(seq 0 8) $(seq 11 31) 127 128 133 160 255); do
  damage 'close 12' "$byte"
done

for line in '' '# note' 'launch' 'modal 2 12 1'; do
  damage "$line" 000
  damage "$line" 015
done

# The plain end of the input isn't a failure.
"$out/compositor" < /dev/null > "$out/printed" 2>&1
test ! -s "$out/printed"

# Callers copy README.md's code. This prints what's under one heading.
code_under() {
  sed -n "/^## $1\$/,/^## /p" README.md | sed -n '/^```c$/,/^```$/p' | grep -v '^```'
}

code_under 'Call it' > "$out/example.c"
compile "$out/example.c" -o "$out/example"
"$out/example"

code_under 'Recover' > "$out/readme_recovery.h"
compile test/c/recovery.c "$out/arbiter_try.c" -o "$out/recovery"
"$out/recovery"

compile test/c/stress.c "$out/arbiter_try.c" -o "$out/stress"
"$out/stress"
