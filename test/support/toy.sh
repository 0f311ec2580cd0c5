# The scripts that test the toy compositor start with this. It builds that as $out/compositor.
. test/support/common.sh
compile compositor hosts/c/compositor.c

# plays FILE checks a session, whose indented lines are what should be printed for the others.
plays() {
  grep -v '^ ' "$1" | "$out/compositor" > "$out/printed"
  diff "$1" "$out/printed"
}

# ends_with STATUS COMPLAINT runs the compositor on the caller's input and output, and checks its
# exit status and the line on its standard error.
ends_with() {
  status=0
  timeout 20 "$out/compositor" 2> "$out/error" || status=$?
  if [ "$status" != "$1" ] || ! echo "$2" | cmp -s - "$out/error"; then
    echo "expected $1 and '$2', but got $status and '$(cat "$out/error")'" >&2
    return 1
  fi
}
