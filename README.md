# drift

Compares the software on each workstation with the build approved for its role. It condenses the
differences into a few groups with a shared history, such as an unfinished upgrade or another
department's build, and then lists the unusual machines, with the most unusual first.

    stet build                                        # writes the command to tmp/main
    tmp/main example --on 2027-01-07                  # prints example/report.txt
    tmp/main example --on 2027-01-07 --machine WS-06  # one machine, from build to inventory
    tmp/main example --json                           # for other programs, as of today
    tmp/main example --min-machines 4                 # a group needs 4 machines, and not 3
    tmp/main example --strict                         # for an audit: routine.csv isn't read

The exit code is 0 for any report, 2 for bad input or options, and 3 if output was lost.

## Input
The folder holds UTF-8 CSV files with headers, as [example/](example) does. Other columns are ignored.

| File | Columns | A row is |
|-|-|-|
| catalog.csv | product, name, version | one way that the inventory spells a product |
| suites.csv (optional) | suite, component | a product that's part of a suite |
| builds.csv | role, product | a product or suite that the role should have |
| machines.csv | machine, role | a workstation |
| inventory.csv | machine, name, and optionally version | something installed |
| exceptions.csv (optional) | machine, allows, product, from, until, and optionally reason | leave for a product or suite to be `extra` or `missing` |
| routine.csv (optional) | kind, role, product, name, until | extra software to set aside, such as drivers |

An exception counts from `from`, which may be blank, through `until`, including that last day. Write
dates as 2027-03-31.

**Names** have to match the catalog word for word. Case, spacing, parentheses, commas and lone
dashes don't count. In the catalog, the word `#` stands for any version number, and
`3.12.#` for any in that series, but `C#` and `v#` stand only for themselves. A `version` of `6` asks
for 6 or 6.anything in the inventory's version column, whatever follows after a space, and a blank one
takes any. So `6.2.1 (4501)` and `6 beta` both count as 6. Whatever else is installed is shown as
unrecognized, in quotes, under its original name.

**Trademark signs** are `®`, `™`, `(R)` and `(TM)`. One that's directly before a letter, a digit, `#`
or `*` stands for a space, so `Java(TM)8` fits `Java 8`. Any other is as if it weren't there, so
`SAS(R)/STAT` fits `SAS/STAT`. That goes for the inventory, the catalog and routine names alike, and
catalog rows that then clash are refused.

**Tags** such as `x64` and `en-US` are matched apart from the other words. A catalog row fits only a
name that has all of the row's tags. Their place, order and repetition don't count, nor do further
tags, and `x64` isn't `64-bit`. A row that fits gives way to another that fits and has all of its
tags and more. If the rows that remain are all for one product, that product wins. If they're for
several, it's a tie, and the name is unrecognized. Say that `Firefox`, `Firefox (x86)` and
`Firefox (de-DE)` are the rows of three products:

| The inventory's name | The row that wins |
|-|-|
| `Firefox (x64 en-US)` | `Firefox` |
| `Firefox (x86 en-US)` | `Firefox (x86)` |
| `Firefox (x86 de-DE)` | none: it's a tie, which a row with both tags would settle |

Two rows for different products are refused if they have the same tags, and one name and version
could fit both. The order of the rows never changes what a name means.

**Routine software.** Drivers, runtimes and updates can be declared routine, once for the fleet:

    kind,role,product,name,until
    Drivers,,,Dell * Driver,
    Updates,,,Security Update for Windows KB*,
    Tools,Finance,Visio,,2027-03-31

> **Anything can give itself a routine name.** Malware that's called "Dell Audio Driver" is set aside
> like the real one. Keep the names narrow, read the list of routine software, and audit with
> `--strict`, which doesn't read routine.csv and works with every other option.

`kind` is a label. `role` matches in any case and has to have a build, or is blank for every role.
`until` is the row's last day, or blank for no end. A row has one of these, and not both:
- A `product`, or a suite, which covers each of its components separately.
- A `name`, which fits only unrecognized names, whatever their version. It's matched like a catalog
  name, with `#` and tags. Here alone, the word `*` stands for one or more words that aren't tags, and
  a word such as `KB*` for one word that begins with `KB`. Any other `*` stands for itself. A name of
  nothing but `*`, `#` and tags is refused.

A mistake is refused even in a row that has ended.

An extra is routine if a row fits it, its machine's role and the report's day. Of several kinds, the
first in order of character code is taken. An exception in force wins, and an expired one is ignored.
A routine difference is an individual one: it counts toward no group, and makes no machine unusual.
The summary counts it, `--machine` marks it as in `[routine: Drivers]`, and the JSON as in
`"routine":"Drivers"`. The report ends with "Routine software", which counts the machines where each
kind and name is routine. "Unrecognized products" leaves out a name that's shown there, if it's routine
on every compared machine that has it. But if a machine that isn't compared has the name, it stays,
unless a row in force with a blank role fits it. The JSON's `unrecognized` leaves out none.

**Groups.** A machine joins a group if it has three quarters of the group's differences, not counting
any that are excused, routine or in another group. It may be in several groups. Where the report says
"but not", that difference isn't counted in this group for those machines, because they don't have it,
it's excused or routine, or another group took it, even one that was then dropped. What those groups
leave unexplained can make more groups, in this order, each of at least `--min-machines`:
1. A single difference that's on one machine in a hundred.
2. Machines that are left with just the same two or more differences, if they're at least a tenth of
   those that are left with the rarest of them.
3. A single difference that's still on 25 machines, however large the fleet.

Excused and routine differences don't count. Other unrecognized names do, and so do other differences
whose exception has expired. A machine that has something else unexplained stays unusual for that.

**A few machines with the same unknown software are still unusual.** Once the groups are chosen, each
is dropped if it has fewer than ten machines, counting those under "Also", and its differences are all
unrecognized names. One cataloged product keeps a group, however small. What a dropped group held is
individual and unexplained, and the other groups stay as they are. No option changes this. But if
dropping groups leaves a name unexplained on 25 machines, it becomes a group of its own, as in 3 above.
That has a cost: a machine with only that name isn't unusual, even if the name is mimikatz. So staff
should also read "Unrecognized products".

**Expired exceptions.** A group is headed "exceptions that have expired" if, on more than half of its
machines, every difference in that group has an expired exception. A difference under "but not" needs
none. Otherwise the group has the heading that it would have with no expired exceptions.

**Upgrades.** Names can't always say which of two versions is newer. A product's version is a year if
the first number in its name, as the report shows it and up to any dot, is from 1990 through 2099. A
year and a version that isn't one, such as Word 2016 and Word 365, can't be put in order. Of any other
two, the larger number is taken for the newer. A group that's mostly other versions of approved
products gets the first of these headings that fits, if most of its machines agree on it:

| Heading | When |
|-|-|
| an unfinished upgrade | some extra version is older than an approved one |
| another version of approved software | some extra version and an approved one can't be put in order |
| an upgrade ahead of the build | otherwise |

**Another department's build.** A build *accounts for* a group's extra if it has that product, and for
a missing product if it hasn't. Unless a group is an upgrade for it, a machine points to a build that
accounts for three quarters of the group's differences, and at least two, if the group's extras include
three quarters of what that build adds to the machine's own, and at least one. Of several, it points to
the one that accounts for most.

A heading names a build if more than half of the group's machines point to the same one. Every build
that accounts for at least as many differences is then considered. The heading names the one of which
the group's machines lack the fewest products, added up over their inventories. Routine software counts
as installed. In a tie, at either step, the smallest is taken, and then the first by name in any case.

## How sure it is
The proofs start once the files have been read, and stop before the report is put into words. Below,
a difference is *unexplained* if it isn't excused, routine or in a group.

Proved, for every input:
- Comparing and grouping drop or alter no machine and no unrecognized name, and judge every machine
  by the day that was asked for.
- A machine's build, with its group and individual differences, gives exactly its normalized
  inventory. No difference is made up, or is both in a group and individual.
- A difference is excused just when one of the machine's exceptions is for that change and is in
  force that day. So an expired one excuses nothing.
- A difference is routine just when it's an extra that isn't excused, and a routine row in force for
  the machine's role fits it. It gets the first of those rows' kinds. No `name` row covers a recognized
  product, and with `--strict` nothing is routine.
- No excused or routine difference is in a group. Before grouping, a machine has just the unexplained
  differences that it would have without its routine software. That the groups and unusual machines
  then come out the same is only tested.
- The unusual machines are just those with an unexplained difference, and those with most come first.
- No difference is left unexplained on 25 or more machines, unless they're fewer than `--min-machines`.
- No group of fewer than ten machines is made of unrecognized names alone. That a group counts no
  machine twice, and lists no machine or product that doesn't belong in it, is only tested.
- Dropping those small groups leaves every other group's machines and differences as they were. Any
  group that's then made for a leftover name has at least 25 machines.
- A name that isn't recognized keeps its original spelling.
- A name is recognized just when catalog rows fit it, and those that remain are all for one product,
  as under "Tags". It's then taken for that product. A row only fits a name that has all of its tags,
  and adding a tag that no row has doesn't change a recognized name's product.
- The order of the catalog's rows never changes what a name means. Adding a row keeps the others and
  adds just that one, or nothing if it's refused. A well-formed row is only refused if it clashes with
  another. Telling which rows clash, and that each clash is refused, is only tested.
- A suite is recognized just when all of its components are there, and it doesn't lie within a larger
  suite that's all there. Folding components into suites loses and adds nothing.

Checked on every run: no difference of a machine is put in a group twice, or in two groups. Given
that check, it's proved that the groups and each machine's own list of differences agree on which
are in which group.

Only tested:
- Reading the files, and finding today's date. That includes giving each machine its build, inventory
  and exceptions, telling that it can't be compared, and turning a row's suite into its components.
- Reading a name's trademark signs, splitting it into words and tags, and telling whether it fits a
  catalog row's words and version, or a routine row's words and tags.
- Reusing what a name was found to mean for the inventory's other rows with that name and version.
- Choosing the groups, ordering them and guessing their histories, and that the order of rows doesn't
  change them.
- Printing the report, `--machine` and the JSON, and which names "Unrecognized products" leaves out.

Tests write generated fleets as CSV, and rebuild each inventory from the plain report, from
`--machine` and from the JSON. They check the exceptions, unrecognized names and machines that weren't
compared in all three, and the report's counts. With drawn routine rows, they check the report and the
JSON, and compare the report with that of the same fleet without its routine software. Another test
finds five planted histories among 20,000 noisy machines. Headings are compared with a plain model on
drawn fleets with overlapping builds, and trademark signs are tried at any place in drawn names. A
script checks that the report and the JSON take about as long with 2,000 roles as with 20.

By hand, 100,000 machines with ten million inventory rows took about 4 seconds and 1.3 GB. It's slower
when machines have many differences: with 100 unrecognized names on each, it took about 75 seconds
and 5 GB. Two hundred routine rows about halved the time when they set most differences aside, and
added up to a fifth when they set nothing aside, or there were half a million distinct names.
Dropping groups makes the report longer: when all of ten million differences were in groups of nine,
it took 23 seconds and 6 GB, against 17 seconds and 5 GB with the groups kept.
