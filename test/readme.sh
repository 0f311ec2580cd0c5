#!/bin/sh
# Runs README.md's examples, since callers copy them. recovery.sh runs its recovery.
. test/support/common.sh

# The commands write to out/, so they run in a copy of what they need.
try_it_prints_what_it_shows() {
  mkdir "$out/copy"
  cp -R ./*.stet arbiter core hosts "$out/copy"
  readme_block 'Try it' sh > "$out/try_it.sh"
  (cd "$out/copy" && sh -e ../try_it.sh) > "$out/printed"
  readme_block 'Try it' text | diff - "$out/printed"
}

call_it_passes_its_asserts() {
  readme_block 'Call it' c > "$out/example.c"
  compile example "$out/example.c"
  "$out/example"
}

try_it_prints_what_it_shows
call_it_passes_its_asserts
