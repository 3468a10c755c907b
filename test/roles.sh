#!/bin/sh
# Checks that $PROGRAM takes about as long with 2,000 roles as with 20.
set -eu

# Writes 100,000 machines in $1 roles. Each has three drivers from each of ten vendors.
write_fleet() {
  mkdir -p "$1"
  (cd "$1" && awk -v roles="$1" '
    # Every awk has its own rand(), so this keeps the data the same everywhere.
    function below(n) { seed = (seed * 48271) % 2147483647; return seed % n }

    BEGIN {
      seed = 1
      print "product,name,version\nChrome,Chrome," > "catalog.csv"
      print "role,product" > "builds.csv"
      print "machine,role" > "machines.csv"
      print "machine,name" > "inventory.csv"
      for (role = 0; role < roles; role++) print "Role " role ",Chrome" > "builds.csv"

      for (machine = 0; machine < 100000; machine++) {
        print "WS-" machine ",Role " machine % roles > "machines.csv"
        print "WS-" machine ",Chrome" > "inventory.csv"
        for (k = 0; k < 10; k++) {
          vendor = below(500)
          for (i = 0; i < 3; i++) print "WS-" machine ",Vendor" vendor " Driver " i > "inventory.csv"
        }
      }
    }')
}

# Prints the seconds of processor time that a run takes, which other load hardly changes.
seconds() {
  "$PROGRAM" "$@" > report
  times > spent
  awk -F '[ms ]+' 'NR == 2 { print 60 * ($1 + $3) + $2 + $4 }' spent
}

compare() {
  few=$(seconds 20 "$@")
  many=$(seconds 2000 "$@")
  echo "$few s with 20 roles, and $many s with 2,000 $*"
  awk -v few="$few" -v many="$many" 'BEGIN { exit !(many < 2 * few + 1) }'
}

write_fleet 20
write_fleet 2000
compare
compare --json
