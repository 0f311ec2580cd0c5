#!/bin/sh
# Runs README.md's example, since callers copy it. recovery.sh runs its recovery.
. test/support/common.sh

readme_block 'Call it' c > "$out/example.c"
compile example "$out/example.c"
"$out/example"
