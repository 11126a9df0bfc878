# The check that growth.sh and rounds.sh share. Each sets $opening and $closing to the commands that
# go before and after those of every case.

# Runs the commands on standard input, and expects the listings afterward to have the text $2.
expect_quick() {
  { printf '%b\n' "$opening"; cat; printf '\n%b\n' "$closing"; } > script
  timeout 30 "$PROGRAM" run --quiet script > out || { echo "$1: too slow, or it failed"; exit 1; }
  grep -qF -- "$2" out || { echo "$1: expected '$2' in the listings"; exit 1; }
}
