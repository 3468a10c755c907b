#!/bin/sh
# Checks that $PROGRAM takes about as long with 2,000 roles as with 20, whatever the headings are.
set -eu

# Writes a fleet into the folder $1. The other arguments describe it, each as name=value:
#   roles     how many roles there are
#   machines  how many machines there are
#   shared    how many products all builds share, some of them in suites
#   vendors   how many of the 500 vendors have their three drivers in each build
#   driver    the format of a driver's name, from its vendor's number and its own
# A machine has its build, and also the drivers of ten vendors. Drivers are only cataloged if builds
# have some.
write_fleet() (
  mkdir -p "$1" && cd "$1" && shift
  awk '
    # Every awk has its own rand(), so this keeps the data the same everywhere.
    function below(n) { seed = (seed * 48271) % 2147483647; return seed % n }
    function list_shared(owner, file, i) {
      for (i = 0; i < shared; i++) print owner ",Tool " i > file
    }
    function list_drivers(owner, vendor, file, i) {
      for (i = 0; i < 3; i++) print owner "," name[vendor, i] > file
    }

    # awk has read the arguments by END, but not by BEGIN.
    END {
      seed = 1
      print "product,name,version" > "catalog.csv"
      print "suite,component" > "suites.csv"
      print "role,product" > "builds.csv"
      print "machine,role" > "machines.csv"
      print "machine,name" > "inventory.csv"

      for (i = 0; i < shared; i++) print "Tool " i ",Tool " i "," > "catalog.csv"
      for (i = 40; i < shared; i++) print "Suite " int(i / 5) ",Tool " i > "suites.csv"
      for (vendor = 0; vendor < 500; vendor++) for (i = 0; i < 3; i++) {
        name[vendor, i] = sprintf(driver, vendor, i)
        if (vendors) print name[vendor, i] "," name[vendor, i] "," > "catalog.csv"
      }

      for (role = 0; role < roles; role++) {
        list_shared("Role " role, "builds.csv")
        for (k = 0; k < vendors; k++) {
          own[role, k] = below(500)
          list_drivers("Role " role, own[role, k], "builds.csv")
        }
      }

      seed = 2
      for (machine = 0; machine < machines; machine++) {
        role = machine % roles
        print "WS-" machine ",Role " role > "machines.csv"
        list_shared("WS-" machine, "inventory.csv")
        for (k = 0; k < vendors; k++) list_drivers("WS-" machine, own[role, k], "inventory.csv")
        for (k = 0; k < 10; k++) list_drivers("WS-" machine, below(500), "inventory.csv")
      }
    }' "$@" /dev/null
)

# Prints the seconds of processor time that a run takes.
seconds() {
  "$PROGRAM" "$@" > report || return
  times > spent
  awk -F '[ms ]+' 'NR == 2 { print 60 * ($1 + $3) + $2 + $4 }' spent
}

keeps_pace() {
  few=$(seconds few "$@") && many=$(seconds many "$@") || exit
  echo "  $few s with 20 roles, and $many s with 2,000 $*"

  # The added second is for reading and printing a hundred times as many builds.
  awk -v few="$few" -v many="$many" 'BEGIN { exit !(many < 2 * few + 1) }'
}

# Times the fleet that the arguments describe, as for write_fleet, with few roles and with many.
compare() {
  echo "$*"
  write_fleet few roles=20 "$@"
  write_fleet many roles=2000 "$@"

  # One run can take half as long again as the next, so a miss is measured once more.
  keeps_pace || keeps_pace
  keeps_pace --json || keeps_pace --json
}

# The largest fleet, whose drivers are unrecognized names.
compare machines=100000 shared=1 vendors=0 driver='Vendor%d Driver %d'

# The rest have builds of 95 products. Set MACHINES to time them at another size.
size=${MACHINES:-10000}

# The drivers are unrecognized names.
compare machines="$size" shared=95 vendors=0 driver='Vendor%d Driver %d'

# The drivers are other versions of every approved product.
compare machines="$size" shared=80 vendors=5 driver='Tool %d.%d'

# One vendor's drivers are all that some other builds add.
compare machines="$size" shared=92 vendors=1 driver='Vendor%d Driver %d'

# One vendor's drivers are a little of what many other builds add.
compare machines="$size" shared=5 vendors=30 driver='Vendor%d Driver %d'
