#!/bin/sh
# Runs the library with thousands of windows, and prints how long the events took.
. test/support/common.sh

compile_with_recovery stress test/c/stress.c
"$out/stress"
