#!/bin/sh
# Runs README.md's recovery after a bad clock, and after running out of memory.
. test/support/common.sh

compile_with_recovery recovery test/c/recovery.c
"$out/recovery"
