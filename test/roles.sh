#!/bin/sh
# Checks that $PROGRAM takes about as long with 2,000 roles as with 20, whatever the headings are.
set -eu

# Writes a fleet with $1 roles. A build has $base products that all share, some in suites, and the
# three drivers of each of $approved vendors. A machine also has those of ten vendors, out of 500.
# Drivers are named by the format $driver, and are cataloged if builds have any.
write_fleet() {
  mkdir -p "$1"
  (cd "$1" && awk -v roles="$1" -v machines="$machines" -v base="$base" -v approved="$approved" \
      -v driver="$driver" '
    # Every awk has its own rand(), so this keeps the data the same everywhere.
    function below(n) { seed = (seed * 48271) % 2147483647; return seed % n }
    function list_base(owner, file, i) { for (i = 0; i < base; i++) print owner ",Tool " i > file }
    function list_drivers(owner, vendor, file, i) {
      for (i = 0; i < 3; i++) print owner "," name[vendor, i] > file
    }

    BEGIN {
      seed = 1
      print "product,name,version" > "catalog.csv"
      print "suite,component" > "suites.csv"
      print "role,product" > "builds.csv"
      print "machine,role" > "machines.csv"
      print "machine,name" > "inventory.csv"

      for (i = 0; i < base; i++) print "Tool " i ",Tool " i "," > "catalog.csv"
      for (i = 40; i < base; i++) print "Suite " int(i / 5) ",Tool " i > "suites.csv"
      for (vendor = 0; vendor < 500; vendor++) for (i = 0; i < 3; i++) {
        name[vendor, i] = sprintf(driver, vendor, i)
        if (approved) print name[vendor, i] "," name[vendor, i] "," > "catalog.csv"
      }

      for (role = 0; role < roles; role++) {
        list_base("Role " role, "builds.csv")
        for (k = 0; k < approved; k++) {
          own[role, k] = below(500)
          list_drivers("Role " role, own[role, k], "builds.csv")
        }
      }

      seed = 2
      for (machine = 0; machine < machines; machine++) {
        role = machine % roles
        print "WS-" machine ",Role " role > "machines.csv"
        list_base("WS-" machine, "inventory.csv")
        for (k = 0; k < approved; k++) list_drivers("WS-" machine, own[role, k], "inventory.csv")
        for (k = 0; k < 10; k++) list_drivers("WS-" machine, below(500), "inventory.csv")
      }
    }')
}

# Prints the seconds of processor time that a run takes.
seconds() {
  "$PROGRAM" "$@" > report || return
  times > spent
  awk -F '[ms ]+' 'NR == 2 { print 60 * ($1 + $3) + $2 + $4 }' spent
}

keeps_pace() {
  few=$(seconds 20 "$@") && many=$(seconds 2000 "$@") || exit
  echo "  $few s with 20 roles, and $many s with 2,000 $*"

  # The added second is for reading and printing a hundred times as many builds.
  awk -v few="$few" -v many="$many" 'BEGIN { exit !(many < 2 * few + 1) }'
}

compare() {
  echo "$*"
  machines=$1 base=$2 approved=$3 driver=$4
  write_fleet 20
  write_fleet 2000

  # One run can take half as long again as the next, so a miss is measured once more.
  keeps_pace || keeps_pace
  keeps_pace --json || keeps_pace --json
}

compare 100000 1 0 'Vendor%d Driver %d'

# Builds of 95 products. Set MACHINES to time another size.
size=${MACHINES:-10000}
compare "$size" 95 0 'Vendor%d Driver %d'  # Unrecognized names.
compare "$size" 80 5 'Tool %d.%d'          # Other versions of every approved product.
compare "$size" 92 1 'Vendor%d Driver %d'  # All that other builds add.
compare "$size" 5 30 'Vendor%d Driver %d'  # A little of what many other builds add.
