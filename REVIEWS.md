# Reviews

## 2027-01-08, of commit 1d6e46c
One bug, of speed. No answer broke a rule in SPEC.md, README.md or NOTES.md.

### What was tried
- 1,500 drawn fleets through the built program, against a model of README.md's rules for names, tags,
  versions, suites, exceptions and routine rows, with dates on either side of the day. Every inventory
  added up, the unusual lists were right, and the limits of 10 and 25 machines held. Shuffling and
  doubling the rows changed nothing, nor did uninstalling the routine software change the groups.
- Lookalike, invisible and control characters in names, stray quotes, other encodings and line ends,
  and odd dates. Files that were empty, cut short, joined to themselves or linked, a folder inside
  another, the report as input, several time zones, and a full disk.
- Groups at 9 and 10 machines, and at 24 and 25. Headings for half-finished upgrades and suites.
- Up to 100,000 machines, with many roles, many groups, or thousands of differences in one group.

### Bug: the report takes minutes when a large fleet has many roles
Input: 100,000 machines in 2,000 roles, each with ten of 500 vendors' drivers. In an empty folder:

    awk -v roles=2000 'BEGIN {
      print "product,name,version\nChrome,Chrome," > "catalog.csv"
      print "role,product" > "builds.csv"
      print "machine,role" > "machines.csv"
      print "machine,name" > "inventory.csv"
      for (r = 0; r < roles; r++) print "Role " r ",Chrome" > "builds.csv"
      for (m = 0; m < 100000; m++) {
        print "WS-" m ",Role " m % roles > "machines.csv"
        print "WS-" m ",Chrome" > "inventory.csv"
        for (k = 0; k < 10; k++) {
          v = int(rand() * 500)
          for (i = 0; i < 3; i++) print "WS-" m ",Vendor" v " Driver " i > "inventory.csv"
        }
      }
    }'

Right: about ten seconds, as with 20 roles. The inventory and the 500 groups are the same, and
SPEC.md is about a large company with a build for each job role.

Seen: over two minutes. These times are rough, since some runs shared the machine.

| Roles | Plain report | `--json` | `--machine WS-1` |
|-|-|-|-|
| 20 | 9 s | 11 s | 8 s |
| 500 | 18 s | 22 s | 9 s |
| 1,000 | 45 s | 52 s | 8 s |
| 2,000 | 136 s | 98 s | 6 s |

Other fleets, with builds of 95 products, to try a cure on:

| Fleet | Plain report | `--machine` |
|-|-|-|
| 100,000 machines in 2,000 roles, each with ten of 200 vendors' drivers | 160 s | 7 s |
| 100,000 machines in 500 roles, each with 40 of 2,000 cataloged extras | 71 s | 13 s |
| 5,000 machines in 20 roles, each with a random 99% of the same 2,000 names | 39 s | 15 s |

### For the owner to decide
Each of these was seen, and is as README.md or NOTES.md says, but could hurt. The first four let a few
machines with mimikatz leave the unusual list, which the last ticket set out to stop. The name is
still shown, in its group and under "Unrecognized products".

1. **Removing the antivirus makes infected machines "explained".** Of 100 machines, three have KMSpico
   and mimikatz, and lack their antivirus. That's a cataloged product, so they stay a group, "cause
   unknown", and none is unusual. Two such machines are unusual. An extra Visio does the same. Should
   a small group's unrecognized names stay unexplained, even when the group stays?
2. **More infected machines can empty the unusual list.** Of 5,000 machines, three have both names, 21
   have just KMSpico and 21 just mimikatz, and all 45 are unusual. With 22 and 22, none is: each name
   is a group of 25. The ticket says that the three are unusual. This is the open question in NOTES.md.
3. **A name on fewer than ten machines can ride in a larger group.** Ten machines share three harmless
   unrecognized names, and six of them have mimikatz too. They're one group, and none is unusual.
4. **Ten machines are enough for any name.** Of 100 machines, nine with KMSpico and mimikatz are
   unusual, and ten are "software added outside the build". There's no way to mark a name as one that
   no group explains.
5. **An inventory that's cut off at the end of a line gives no error.** With the first 30 lines of the
   example's, WS-06 is said to lack software that it has. The only sign is that the machines after it
   are "not compared".
6. **Many unrelated names are slow,** as README.md warns: 20,000 machines with 300 unrecognized names
   each took 55 s, and as long for one `--machine`. routine.csv can't help a `--strict` audit.

README.md's warning about routine names is true: under `Dell * Driver`, a machine with "Dell mimikatz
Driver" is "as approved". The owner asked for that warning, and has settled that "6 beta" counts as 6.
