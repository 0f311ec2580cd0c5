# Each script in test/ starts with this, in the package's folder. It builds the library for C in
# $out, a folder of the script's own.
set -eu

out=$(mktemp -d)
trap 'rm -r "$out"' EXIT
stet build --lib c arbiter.stet -o "$out"

# compile NAME SOURCE... makes the program $out/NAME.
compile() {
  name=$1
  shift
  cc -std=gnu11 -O2 -Wall -Wextra -Werror -iquote "$out" "$@" "$out/libarbiter.a" -pthread -o "$out/$name"
}

# readme_block HEADING LANGUAGE prints the block in that language under that heading of README.md.
readme_block() {
  sed -n "/^## $1\$/,/^## /p" README.md | sed -n '/^```'"$2"'$/,/^```$/p' | grep -v '^```'
}

# Like compile, for a source that includes README.md's recovery as readme_recovery.h.
compile_with_recovery() {
  readme_block Recover c > "$out/readme_recovery.h"
  compile "$@" "$out/arbiter_try.c"
}
