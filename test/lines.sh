#!/bin/sh
# Checks which lines the toy compositor accepts, and that it carries out a whole line or none of it.
. test/support/toy.sh

# A variable can't hold a zero byte, so bytes are passed by their codes, in decimal.
zero_byte=0
carriage_return=13
print_byte() { printf "\\$(printf %03o "$1")"; }  # printf takes a byte's code in octal.

# Prints the compositor's answers, without the lines that it echoed.
answers() { sed -n '/^  /p' "$@"; }

# stops_at NUMBER checks that $out/session stops at that line, with just the earlier ones carried out.
stops_at() {
  ends_with 2 "line $1 isn't an event" < "$out/session" > "$out/printed"
  head -n "$(($1 - 1))" "$out/session" | "$out/compositor" | answers > "$out/expected"
  answers "$out/printed" | diff "$out/expected" -
}

bad_words_and_numbers_are_refused() {
  for line in 'wave' 'click' 'click -1' 'click 4294967296' 'open 1 2 3 4' 'minimize' 'desktop 1' \
      'lower' 'lower 1 2' ' '; do
    echo "$line" | ends_with 2 "line 1 isn't an event" > /dev/null
  done
}

odd_spacing_and_numbers_are_accepted() {
  printf 'launch\nopen\t4294967295  00 01 \ntype' | "$out/compositor" > "$out/printed"
  printf '  %s\n' 'launch: 1' 'restack: 4294967295' 'focus: 4294967295' \
    'the key goes to 4294967295' > "$out/expected"
  answers "$out/printed" | diff "$out/expected" -
}

a_final_carriage_return_is_ignored() {
  printf 'launch\r\n\r\nopen 1 0 1\r\ntype\r' | "$out/compositor" > "$out/printed"
  printf '%s\n' 'launch' '  launch: 1' '' 'open 1 0 1' '  restack: 1' '  focus: 1' \
    'type' '  the key goes to 1' | diff - "$out/printed"
}

a_stray_carriage_return_or_zero_byte_spoils_its_line() {
  printf 'open 1 0\nopen 12 0\nclose 1\0\0' > "$out/session"; stops_at 3
  printf 'launch\n\0\ntype\n' > "$out/session"; stops_at 2
  printf 'launch\ropen 1 0 1\rtype\r' > "$out/session"; stops_at 1
  printf '# note\rlaunch\n' > "$out/session"; stops_at 1
  printf '\rlaunch\n' > "$out/session"; stops_at 1
}

# Prints a session's first two lines. After them, "close 12" would do harm if it were cut short.
opening() { printf 'open 1 0\nopen 12 0\n'; }

# is_line_ending CODE REST ENDING tells whether a byte is the one carriage return that may end a
# line. That's so if none of the line is left after it, and the ending has none of its own.
is_line_ending() {
  case "$3" in '\r'*) return 1 ;; esac
  [ "$1" = "$carriage_return" ] && [ -z "$2" ]
}

# damage LINE CODE puts a byte at each place in a session's third line, and checks that none of the
# line is carried out. It ends the line in four ways: at the end of the input or before another
# line, each with and without a carriage return.
damage() {
  line=$1 code=$2
  for at in $(seq 0 "${#line}"); do
    start=$(printf %s "$line" | head -c "$at")
    rest=${line#"$start"}
    for ending in '' '\r' '\ntype\n' '\r\ntype\n'; do
      { opening; printf %s "$start"; print_byte "$code"; printf %s%b "$rest" "$ending"; } > "$out/session"
      if is_line_ending "$code" "$rest" "$ending"; then
        # That's no damage, so it has to print what the plain line does.
        "$out/compositor" < "$out/session" > "$out/printed"
        { opening; printf %s%b "$line" "${ending:-\n}"; } | "$out/compositor" | diff - "$out/printed"
      else
        stops_at 3
      fi
    done
  done
}

# A byte that's in no event spoils an event. Only two of them spoil a comment too.
a_stray_byte_is_refused_wherever_it_is() {
  controls="$(seq 0 8) $(seq 11 31) 127"  # That's all but the tab and the line feed.
  beyond_ascii='128 133 160 255'  # The first, the last, and Latin-1's line break and space.
  for stray in $controls $beyond_ascii; do
    damage 'close 12' "$stray"
  done

  for sound_line in '' '# note' 'launch' 'modal 2 12 1'; do
    damage "$sound_line" "$zero_byte"
    damage "$sound_line" "$carriage_return"
  done
}

bad_words_and_numbers_are_refused
odd_spacing_and_numbers_are_accepted
a_final_carriage_return_is_ignored
a_stray_carriage_return_or_zero_byte_spoils_its_line
a_stray_byte_is_refused_wherever_it_is
