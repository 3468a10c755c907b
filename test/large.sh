#!/bin/sh
# Plants five histories in a large, noisy fleet, and checks that $PROGRAM reports just those.
#
# The size is part of the test. Each installation is missed once in 2,000 times, so a product that
# all should have is missing by chance from about 10 of these 20,000 machines. In a much larger
# fleet that reaches 25, and each such product rightly makes a group of its own.
set -eu

awk -v machines=20000 '
  # Every awk has its own rand(), so this keeps the data the same everywhere.
  function below(n) { seed = (seed * 48271) % 2147483647; return seed % n }
  function approve(role, product) { print "Role " role "," product > "builds.csv" }
  function define(product) { print product ",Acme " product "," > "catalog.csv" }
  function list(name) { print "WS-" machine "," name ",1." below(20) > "inventory.csv" }
  function install(product) { if (below(2000)) list("ACME(R) " product (below(2) ? " (x64)" : "")) }

  BEGIN {
    seed = 1
    print "product,name,version" > "catalog.csv"
    print "suite,component" > "suites.csv"
    print "role,product" > "builds.csv"
    print "machine,role" > "machines.csv"
    print "machine,name,version" > "inventory.csv"

    for (i = 0; i < 80; i++) define("Base" i)
    for (i = 0; i < 4; i++) {
      define("Part" i " 2016"); define("Part" i " 2021")
      print "Office 2021,Part" i " 2021" > "suites.csv"
    }
    for (role = 0; role < 20; role++) {
      approve(role, "Office 2021")
      for (i = 0; i < 80; i++) approve(role, "Base" i)
      for (i = 0; i < 15; i++) { define("Tool" role "-" i); approve(role, "Tool" role "-" i) }
    }

    for (machine = 0; machine < machines; machine++) {
      role = machine % 20
      print "WS-" machine ",Role " role > "machines.csv"
      for (i = (below(3) ? 0 : 1); i < 80; i++) install("Base" i)
      is_behind = !below(8)
      for (i = 0; i < 4; i++) install("Part" i (is_behind && i < 2 ? " 2016" : " 2021"))
      image = (role == 1 && !below(4)) ? 2 : role
      for (i = 0; i < 15; i++) install("Tool" image "-" i)
      if (role > 10 && !below(30)) for (i = 0; i < 15; i++) install("Tool3-" i)
      if (!below(40)) for (i = 0; i < 5; i++) list("Vendor Helper " i)
      if (!below(10)) list("Oddity " below(1500))
    }
  }'

"$PROGRAM" . > report
sed -n 's/^Group [0-9]*: //p' report > histories
diff - histories <<'END'
an unfinished upgrade
the Role 2 build in place of their own
approved software that was removed or never arrived
the Role 3 build on top of their own
software added outside the build
END

# Two hundred routine rows, of which one fits the last group and the others fit every oddity.
awk 'BEGIN {
  print "kind,role,product,name,until"
  print "Helpers,,,* Helper #,"
  for (i = 0; i < 199; i++) print "Oddities,,,Oddity " i "*,"
}' > routine.csv

"$PROGRAM" . > shorter
sed '$d' histories > expected
sed -n 's/^Group [0-9]*: //p' shorter | diff expected -
test "$(grep -x -e 'Unrecognized products' -e 'Routine software' shorter)" = 'Routine software'
