# The scripts in this folder source this. It has no #! line, so that it isn't run as one of them.

expect_same() {
  [ "$1" = "$2" ] || { echo "expected '$2', but got '$1'"; exit 1; }
}
