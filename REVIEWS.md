# Reviews

The four bugs below have since been fixed, and so has the name that was hidden on a machine with no
role. The owner has settled that the other points stand as built.

## 2027-01-08, second review, of commit 02208c0
Three bugs: one in matching names, and two in groups' headings. None loses a difference. The first
review is below. The code hasn't changed since, so its bug of speed is still open.

### What was tried
- Trademark signs inside a word, other parentheses and dashes, and other languages' tags.
- 1,500 drawn fleets with overlapping builds, in which machines of one to three roles were given
  exactly another role's build. Upgrades that stopped at different stages, or had expired exceptions.
- 1,000 drawn fleets with noisy, overlapping histories. The rules on three quarters, one machine in a
  hundred and `--min-machines` held in all, and no group counted a machine twice.
- Odd and repeated options, odd folder names, links within the folder, a named pipe, a byte-order
  mark, and the line numbers in errors. Nothing panicked.
- 100,000 machines with 1,000 suites and 500,000 exceptions, 20,000 cataloged versions of one name,
  one catalog row 5,000 times over, and an inventory of 4.5 GB. Each took under 15 s, in all three forms.

Run each input below in an empty folder, and then `drift . --on 2027-01-08`.

### Bug 1: a trademark sign counts when punctuation follows it

    printf '%s\n' product,name,version Graphics,Intel-Grafiktreiber, \
      'Minecraft,Minecraft: Education Edition,' > catalog.csv
    printf '%s\n' role,product Sales,Graphics Sales,Minecraft > builds.csv
    printf '%s\n' machine,role WS-1,Sales > machines.csv
    printf '%s\n' machine,name 'WS-1,Intel®-Grafiktreiber' \
      'WS-1,Minecraft™: Education Edition' > inventory.csv

Right: WS-1 is as approved. Its names differ from the catalog's only by trademark signs, which
README.md says don't count.

Seen: WS-1 is unusual. Both products are missing, and both names are unrecognized extras. It's the
same for `Intel(R)-Chipsatz` and `SAS®/STAT`, and when only the catalog has the sign.

### Bug 2: machines with exactly one department's build are said to have another's

    (echo product,name,version
     for p in Word Excel Outlook CRM Payroll Cases SAP Tax Ledger ACL; do echo $p,$p,; done) > catalog.csv
    printf '%s\n' role,product {Sales,HR,Legal,Finance},{Word,Excel,Outlook} Sales,CRM HR,Payroll \
      Legal,Cases {Finance,Audit},{SAP,Tax,Ledger} Audit,ACL > builds.csv
    printf '%s\n' machine,role WS-{1..3},Sales WS-{4..6},HR WS-{7..9},Legal > machines.csv
    printf '%s\n' machine,name WS-{1..9},{Word,Excel,Outlook,SAP,Tax,Ledger} > inventory.csv

Right: "the Finance build in place of their own". All nine machines have just the Finance build.

Seen: "the Audit build on top of their own", in the JSON too. Both halves are false: no machine has
Audit's ACL, and none has its own department's product. Without Audit's rows, the heading is right.
NOTES.md calls a heading a guess, but prefers the smallest build only among those "that fit as well",
and Audit fits worse. It isn't rare: in 72 of the 1,500 drawn fleets, a heading named a build with
products that none of the group's machines had, though each had exactly another build.

### Bug 3: an unfinished upgrade is "cause unknown" when half of its machines once had exceptions

    printf '%s\n' product,name,version 'Zoom 5,Zoom,5' 'Zoom 6,Zoom,6' > catalog.csv
    printf '%s\n' role,product 'Sales,Zoom 6' > builds.csv
    printf '%s\n' machine,role WS-{1..4},Sales > machines.csv
    printf '%s\n' machine,name,version WS-{1..4},Zoom,5.9 > inventory.csv
    printf '%s\n' machine,allows,product,from,until \
      WS-{1,2},{'extra,Zoom 5','missing,Zoom 6'},,2026-12-31 > exceptions.csv

Right: "an unfinished upgrade", by README.md's "Upgrades". All four machines have the older version,
and an expired exception excuses nothing.

Seen: "cause unknown". It's a small bug, at the tie: with exceptions on one machine the heading is
"an unfinished upgrade", and with three it's "exceptions that have expired". Neither README.md nor
NOTES.md mentions that heading, or that it wins over those for upgrades.

### For the owner to decide
Each of these was seen, and breaks no rule, but could hurt.

1. **A name that's routine for one role is hidden on a machine that has no role.** mimikatz is routine
   for Security, and is on one Security machine and on one that machines.csv doesn't list. The report
   has it only under "Routine software", "on 1 machine". `--machine` and the JSON show the other.
2. **Cataloging a name hides it on machines that aren't compared.** With mimikatz in the catalog, and
   on a machine with no role, it's in neither the report, `--machine` nor the JSON, even with `--strict`.
3. **Only ten languages are tags,** and README.md doesn't list them. `Word 2021 - en-us` fits
   `Word 2021`, but with `sv-se` or `fr-ca` the product is missing and the name is unrecognized.
4. **A misnamed optional file or column gives no warning.** `Exceptions.csv` isn't read where case
   counts, so nothing is excused. If the inventory's column is `DisplayVersion`, every product that's
   cataloged with a version is missing from every machine that should have it.
5. **A small upgrade can be lost behind a larger gap.** Of 5,000 machines, 20 have Zoom 5 in place of
   Zoom 6, and are "an unfinished upgrade". If 200 others just lack Zoom 6, that group is gone: all
   220 are "removed or never arrived", and the 20 are each unusual for Zoom 5.

## 2027-01-08, of commit 1d6e46c
One bug, of speed. No answer broke a rule in SPEC.md, README.md or NOTES.md.

### What was tried
- 1,500 drawn fleets through the built program, against a model of README.md's rules for names, tags,
  versions, suites, exceptions and routine rows, with dates on either side of the day. Every inventory
  added up, the unusual lists were right, and the limits of 10 and 25 machines held. Shuffling and
  doubling the rows changed nothing, nor did uninstalling the routine software change the groups.
- Lookalike, invisible and control characters in names, stray quotes, other encodings and line ends,
  and odd dates. Files that were empty, cut short, joined to themselves or linked, a folder inside
  another, the report as input, several time zones, and a full disk.
- Groups at 9 and 10 machines, and at 24 and 25. Headings for half-finished upgrades and suites.
- Up to 100,000 machines, with many roles, many groups, or thousands of differences in one group.

### Bug: the report takes minutes when a large fleet has many roles
Input: 100,000 machines in 2,000 roles, each with ten of 500 vendors' drivers. In an empty folder:

    awk -v roles=2000 'BEGIN {
      print "product,name,version\nChrome,Chrome," > "catalog.csv"
      print "role,product" > "builds.csv"
      print "machine,role" > "machines.csv"
      print "machine,name" > "inventory.csv"
      for (r = 0; r < roles; r++) print "Role " r ",Chrome" > "builds.csv"
      for (m = 0; m < 100000; m++) {
        print "WS-" m ",Role " m % roles > "machines.csv"
        print "WS-" m ",Chrome" > "inventory.csv"
        for (k = 0; k < 10; k++) {
          v = int(rand() * 500)
          for (i = 0; i < 3; i++) print "WS-" m ",Vendor" v " Driver " i > "inventory.csv"
        }
      }
    }'

Right: about ten seconds, as with 20 roles. The inventory and the 500 groups are the same, and
SPEC.md is about a large company with a build for each job role.

Seen: over two minutes. These times are rough, since some runs shared the machine.

| Roles | Plain report | `--json` | `--machine WS-1` |
|-|-|-|-|
| 20 | 9 s | 11 s | 8 s |
| 500 | 18 s | 22 s | 9 s |
| 1,000 | 45 s | 52 s | 8 s |
| 2,000 | 136 s | 98 s | 6 s |

Other fleets, with builds of 95 products, to try a cure on:

| Fleet | Plain report | `--machine` |
|-|-|-|
| 100,000 machines in 2,000 roles, each with ten of 200 vendors' drivers | 160 s | 7 s |
| 100,000 machines in 500 roles, each with 40 of 2,000 cataloged extras | 71 s | 13 s |
| 5,000 machines in 20 roles, each with a random 99% of the same 2,000 names | 39 s | 15 s |

### For the owner to decide
Each of these was seen, and is as README.md or NOTES.md says, but could hurt. The first four let a few
machines with mimikatz leave the unusual list, which the last ticket set out to stop. The name is
still shown, in its group and under "Unrecognized products".

1. **Removing the antivirus makes infected machines "explained".** Of 100 machines, three have KMSpico
   and mimikatz, and lack their antivirus. That's a cataloged product, so they stay a group, "cause
   unknown", and none is unusual. Two such machines are unusual. An extra Visio does the same. Should
   a small group's unrecognized names stay unexplained, even when the group stays?
2. **More infected machines can empty the unusual list.** Of 5,000 machines, three have both names, 21
   have just KMSpico and 21 just mimikatz, and all 45 are unusual. With 22 and 22, none is: each name
   is a group of 25. The ticket says that the three are unusual. This is the open question in NOTES.md.
3. **A name on fewer than ten machines can ride in a larger group.** Ten machines share three harmless
   unrecognized names, and six of them have mimikatz too. They're one group, and none is unusual.
4. **Ten machines are enough for any name.** Of 100 machines, nine with KMSpico and mimikatz are
   unusual, and ten are "software added outside the build". There's no way to mark a name as one that
   no group explains.
5. **An inventory that's cut off at the end of a line gives no error.** With the first 30 lines of the
   example's, WS-06 is said to lack software that it has. The only sign is that the machines after it
   are "not compared".
6. **Many unrelated names are slow,** as README.md warns: 20,000 machines with 300 unrecognized names
   each took 55 s, and as long for one `--machine`. routine.csv can't help a `--strict` audit.

README.md's warning about routine names is true: under `Dell * Driver`, a machine with "Dell mimikatz
Driver" is "as approved". The owner asked for that warning, and has settled that "6 beta" counts as 6.
