# The other scripts source this. It has no #! line, so it isn't run by itself.

# Runs $PROGRAM with the arguments after the first, and ends the script unless the first is its exit
# code. What it printed is left in the files out and err.
expect_exit() {
  expected_code=$1
  shift
  code=0
  "$PROGRAM" "$@" > out 2> err || code=$?
  if [ "$code" != "$expected_code" ]; then
    echo "$*: expected exit code $expected_code, but got $code: $(cat err; tail -n 20 out)"
    exit 1
  fi
}
