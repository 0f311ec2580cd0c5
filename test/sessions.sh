#!/bin/sh
# Checks the C calls, and what the toy compositor prints for them.
. test/support/toy.sh

for session in hosts/c/session.txt test/sessions/*.txt; do
  plays "$session"
done
