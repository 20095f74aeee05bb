#!/bin/sh
# Runs the C module and its glue under the address, leak and undefined behavior sanitizers.
set -eu
project=$(dirname "$0")/..

compile() {
  ${CC:-cc} -O1 -g -ffp-contract=off -fsanitize=address,undefined,float-cast-overflow \
    -fno-sanitize-recover=all "$@"
}

echo 'int main(void) { return 0; }' > empty.c
if ! { compile empty.c -o empty && ./empty; }; then
  echo "this machine's C compiler can't build and run a program with sanitizers" > "$SKIP_FILE"
  exit 0
fi

# The glue is copied so that it finds the stand-in stet.h, and not one that was made for an editor.
cp "$project/src/legacy.c" "$project"/test/sanitize/* .
compile -c -Dcalloc=test_calloc -Drealloc=test_realloc "$project"/legacy/*.c
compile -I"$project/legacy" driver.c ./*.o -lm -o driver
./driver
