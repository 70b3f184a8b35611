# What the scripts in this folder share. Each of them runs in an empty folder of its own.

fail() {
  echo "$*"
  exit 1
}

expect_text() {
  grep -qF -- "$2" "$1" || fail "expected '$2' in $1, but got: $(cat "$1")"
}

# expect_exit CODE TEXT COMMAND...
#
# Runs the command, and saves what it prints in the files out and err. If CODE is 0, TEXT has to be
# in out. Otherwise it has to be in err, and out has to be empty.
expect_exit() {
  expected_code=$1
  text=$2
  shift 2
  code=0
  "$@" > out 2> err || code=$?
  [ "$code" = "$expected_code" ] \
    || fail "$*: expected exit code $expected_code, but got $code: $(cat err)"

  if [ "$code" = 0 ]; then
    expect_text out "$text"
  else
    [ ! -s out ] || fail "$*: expected no report"
    expect_text err "$text"
  fi
}

# expect_contenders REPORT COUNT
expect_contenders() {
  found=$(grep -c '^  All orders' "$1" || true)
  [ "$found" = "$2" ] || fail "expected $2 contenders, but got $found"

  total=$(grep '^  All orders' "$1" | sort -u | awk '{ print $3 }')
  orders=$(sed -n '1s/.*Finishing orders: \(.*\)\.$/\1/p' "$1")
  [ "$total" = "$orders" ] || fail "the counts don't add up to all the orders"
}

# Prints a fleet of $1 boats after $2 races. The first $3 are level, and the rest are far behind.
fleet() {
  awk -v boats="$1" -v races="$2" -v level="$3" 'BEGIN {
    print "discards 1"
    for (boat = 1; boat <= boats; boat++) {
      printf "B%d:", boat
      for (race = 1; race <= races; race++) printf " %d", (boat <= level ? 1 : 100 + boat)
      print ""
    }
  }'
}
