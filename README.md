# drift

A company approves a build, which is a list of software, for each job role. drift compares every
workstation's inventory with its role's build, and condenses the differences into a few groups of
machines with a shared history, such as an unfinished upgrade. It then lists the machines that are
truly unusual. Support staff can deal with each group once, and look at those machines one by one.

## An example
Run these in the project's folder. The first builds the command as tmp/main, and the second reports on
the twelve machines in [example/](example), as of 7 January 2027.

    stet build
    tmp/main example --on 2027-01-07

It prints this report:

    Workstations against their builds on 2027-01-07
      11 machines: 2 as approved, 7 explained by groups, 2 unusual
      29 differences: 24 in groups, 1 excused, 4 unexplained
      1 other machine not compared

      Group  Machines  Differences  Likely history
          1         4            4  an unfinished upgrade
          2         3            3  the Finance build in place of their own

    Group 1: an unfinished upgrade
      missing  Excel 2021 (part of Office 2021)
      missing  Outlook 2021 (part of Office 2021)
      extra    Excel 2016
      extra    Outlook 2016
      Roles: Finance (2), Sales (2)
      Machines: WS-03, WS-04, WS-05
      Also: WS-06
        but not:  extra    Outlook 2016

    Group 2: the Finance build in place of their own
      missing  Sales Desk
      extra    SAP GUI
      extra    Tax Filer
      Roles: Sales (3)
      Machines: WS-07, WS-08, WS-09

    Unusual machines
      WS-11 (Sales)
        missing  Zoom
        extra    "Zoom Workplace Free Edition" (unrecognized)
        extra    "µTorrent" (unrecognized)
      WS-10 (Finance)
        extra    Visio [exception ended 2026-12-31: audit diagrams]

    Excused by exceptions
      WS-02 (Finance)
        extra    Visio [excused until 2027-03-31: office move]

    Unrecognized products
      "Zoom Workplace Free Edition" on 1 machine, version 6.0
      "µTorrent" on 1 machine, version 3.6

    Not compared
      WS-12: it isn't in the inventory

A *difference* is a product that's `missing` from a machine, or is `extra` to its build. Read the
report from the top:
- **The summary** counts each compared machine once. A machine is "as approved" if it has no
  differences, or only ones that are excused or routine.
- **A group** lists differences that occur together, and the machines that have them. WS-03 to WS-05
  have Excel and Outlook 2016 in place of 2021. A machine under "Also" shares all but what follows "but
  not", so WS-06 has no Outlook at all. The group's [heading](#headings) is a guess at the cause.
- **Unusual machines** have a difference that's *unexplained*, which means that it isn't excused,
  routine or in a group. Those with most come first. WS-10 is here because its exception has ended.
- **Excused by exceptions** lists the differences that a dated exception still allows.
- **Unrecognized products** are the names that the catalog doesn't know, just as the inventory spelled
  them. "Zoom Workplace Free Edition" isn't taken for the approved Zoom, so WS-11 is also missing that.
- **Not compared** lists the machines that have no role, no build for their role or no inventory rows.

If you declare [routine software](#routine-software), such as drivers, the report ends by counting it.

## Running it on your own fleet
Put these CSV files in a folder, and give the command that folder in place of `example`. They have to
be UTF-8 and have headers. Other columns are ignored.

| File | Columns | A row is |
|-|-|-|
| catalog.csv | product, name, version | one way that the inventory spells a product |
| suites.csv (optional) | suite, component | a product that's part of a suite |
| builds.csv | role, product | a product or suite that the role should have |
| machines.csv | machine, role | a workstation |
| inventory.csv | machine, name, and optionally version | something installed |
| exceptions.csv (optional) | machine, allows, product, from, until, and optionally reason | leave for a product or suite to be `extra` or `missing` |
| routine.csv (optional) | kind, role, product, name, until | extra software to set aside, such as drivers |

An exception counts from `from`, which may be blank, through `until`, including that last day. Write
dates as 2027-03-31.

| Option | What it does |
|-|-|
| `--on 2027-01-07` | It judges exceptions and routine rows by that day, and not by today in the local time zone. |
| `--machine WS-06` | It shows one machine's build, differences and inventory. |
| `--json` | It prints the whole report as JSON, for other programs. It can't be used with `--machine`. |
| `--min-machines 4` | It makes a group need four machines, and not three. The least is two. |
| `--strict` | It doesn't read routine.csv, so that an audit sets nothing aside. |

The exit code is 0 for any report, 2 for bad input or options, and 3 if output was lost.

### Limits
- A misnamed optional file or column is passed over without a word. With `exception.csv`, nothing is
  excused. If the inventory's column is `DisplayVersion`, no catalog row that asks for a version fits.
- An inventory that's cut off at the end of a line gives no error. A machine that lost some of its rows
  seems to be missing software, and one that lost them all isn't compared.
- A machine that isn't compared shows none of its cataloged products, in any output. Only its
  unrecognized names are shown.

## The rules in detail
[NOTES.md](NOTES.md) has the rules that must always hold, and some finer points.

### Names
Names have to match the catalog word for word. Case, spacing, parentheses, commas and lone
dashes don't count. In the catalog, the word `#` stands for any version number, and
`3.12.#` for any in that series, but `C#` and `v#` stand only for themselves. A `version` of `6` asks
for 6 or 6.anything in the inventory's version column, whatever follows after a space, and a blank one
takes any. So `6.2.1 (4501)` and `6 beta` both count as 6. Whatever else is installed is shown as
unrecognized, in quotes, under its original name.

The trademark signs are `®`, `™`, `(R)` and `(TM)`. One that's directly before a letter, a digit, `#`
or `*` stands for a space, so `Java(TM)8` fits `Java 8`. Any other is as if it weren't there, so
`SAS(R)/STAT` fits `SAS/STAT`. That goes for the inventory, the catalog and routine names alike, and
catalog rows that then clash are refused.

### Tags
A tag is a word that says which processor or language an installer was for. These are all of them:
- The processors are `x64`, `x86`, `x86_64`, `amd64`, `arm64`, `32-bit` and `64-bit`.
- The languages are `en-us`, `en-gb`, `de-de`, `es-es`, `fr-fr`, `it-it`, `ja-jp`, `nl-nl`, `pt-br` and
  `zh-cn`.

Other languages, such as `sv-se`, aren't tags. So the row `Word 2021` fits `Word 2021 - de-de`, but
`Word 2021 - sv-se` is unrecognized until it has a row of its own.

Tags are matched apart from the other words. A catalog row fits only a name that has all of the row's
tags. Their place, order and repetition don't count, nor do further tags, and `x64` isn't `64-bit`. A
row that fits gives way to another that fits and has all of its tags and more. If the rows that remain
are all for one product, that product wins. If they're for several, it's a tie, and the name is
unrecognized. Say that `Firefox`, `Firefox (x86)` and `Firefox (de-DE)` are the rows of three products:

| The inventory's name | The row that wins |
|-|-|
| `Firefox (x64 en-US)` | `Firefox` |
| `Firefox (x86 en-US)` | `Firefox (x86)` |
| `Firefox (x86 de-DE)` | none: it's a tie, which a row with both tags would settle |

Two rows for different products are refused if they have the same tags, and one name and version
could fit both. The order of the rows never changes what a name means.

### Routine software
Drivers, runtimes and updates can be declared routine, once for the fleet:

    kind,role,product,name,until
    Drivers,,,Dell * Driver,
    Updates,,,Security Update for Windows KB*,
    Tools,Finance,Visio,,2027-03-31

> **Anything can give itself a routine name.** Malware that's called "Dell Audio Driver" is set aside
> like the real one. Keep the names narrow, read the list of routine software, and audit with
> `--strict`, which doesn't read routine.csv and works with every other option.

`kind` is a label. `role` matches in any case and has to have a build, or is blank for every role.
`until` is the row's last day, or blank for no end. A row has one of these, and not both:
- A `product`, or a suite, which covers each of its components separately.
- A `name`, which fits only unrecognized names, whatever their version. It's matched like a catalog
  name, with `#` and tags. Here alone, the word `*` stands for one or more words that aren't tags, and
  a word such as `KB*` for one word that begins with `KB`. Any other `*` stands for itself. A name of
  nothing but `*`, `#` and tags is refused.

A mistake is refused even in a row that has ended.

An extra is routine if a row fits it, its machine's role and the report's day. Of several kinds, the
first in order of character code is taken. An exception in force wins, and an expired one is ignored.
A routine difference is an individual one: it counts toward no group, and makes no machine unusual.
The summary counts it, `--machine` marks it as in `[routine: Drivers]`, and the JSON as in
`"routine":"Drivers"`. The report ends with "Routine software", which counts the machines where each
kind and name is routine. "Unrecognized products" leaves out a name that's shown there, if it's routine
on every compared machine that has it. But if a machine that isn't compared has the name, it stays,
unless a row in force with a blank role fits it. The JSON's `unrecognized` leaves out none.

### Groups
A machine joins a group if it has three quarters of the group's differences, not counting
any that are excused, routine or in another group. It may be in several groups. Where the report says
"but not", that difference isn't counted in this group for those machines, because they don't have it,
it's excused or routine, or another group took it, even one that was then dropped. What those groups
leave unexplained can make more groups, in this order, each of at least `--min-machines`:
1. A single difference that's on one machine in a hundred.
2. Machines that are left with just the same two or more differences, if they're at least a tenth of
   those that are left with the rarest of them.
3. A single difference that's still on 25 machines, however large the fleet.

Excused and routine differences don't count. Other unrecognized names do, and so do other differences
whose exception has expired. A machine that has something else unexplained stays unusual for that.

**A few machines with the same unknown software are still unusual.** Once the groups are chosen, each
is dropped if it has fewer than ten machines, counting those under "Also", and its differences are all
unrecognized names. One cataloged product keeps a group, however small. What a dropped group held is
individual and unexplained, and the other groups stay as they are. No option changes this. But if
dropping groups leaves a name unexplained on 25 machines, it becomes a group of its own, as in 3 above.
That has a cost: a machine with only that name isn't unusual, even if the name is mimikatz. So staff
should also read "Unrecognized products".

### Headings
A heading is a guess, and never changes which differences are reported. A group gets the first of
these that fits. "Most" machines always means more than half of the group's.

| Heading | When |
|-|-|
| exceptions that have expired | On most machines, each of the group's differences has an expired exception. A machine under "Also" needs none for a difference under "but not". |
| an unfinished upgrade | For most machines, the group is an upgrade in which some extra version is older than an approved one. |
| another version of approved software | For most, it's an upgrade in which none is older, and some extra version and an approved one can't be put in order. |
| an upgrade ahead of the build | For most, it's an upgrade that's neither of those. |
| the Finance build in place of their own | Most point to the same other build, and most lack three quarters of their own products. |
| the Finance build on top of their own | Most point to the same other build, and most have three quarters of their own products, or had none to lose. |
| the Finance build, and some of their own | Most point to the same other build, and neither of those is true. |
| an incomplete Office | For most, the group is no upgrade and points to no build, and its differences are some, but not all, of the components of the same approved suite. |
| approved software that was removed or never arrived | Every difference is a missing product. |
| software added outside the build | Every difference is an extra. |
| cause unknown | None of the others fits. |

Finance and Office stand for any role and any suite. A machine's *own products* are those that its
build has and the named build hasn't. Expired exceptions play no part in any heading but the first.

**Upgrades.** A group is an *upgrade* for a machine if three quarters of its differences are other
versions of that machine's approved products, or the approved versions that those displace. Two
products are taken for versions of one if their names, as the report shows them, differ only in
numbers.

Names can't always say which of two versions is newer. A product's version is a year if the first
number in its name, up to any dot, is from 1990 through 2099. A year and a version that isn't one,
such as Word 2016 and Word 365, can't be put in order. Of any other two, the larger number is taken
for the newer.

**Another department's build.** A build *accounts for* a group's extra if it has that product, and for
a missing product if it hasn't. Unless a group is an upgrade for it, a machine *points to* a build that
accounts for three quarters of the group's differences, and at least two, if the group's extras include
three quarters of what that build adds to the machine's own, and at least one. Of several, it points to
the one that accounts for the most differences.

If most machines point to the same build, every build that accounts for at least as many differences
is considered, even one that has none of the group's extras. The heading names the one of which the
group's machines lack the fewest products, added up over their inventories. Routine software counts as
installed. In a tie, at either step, the smallest is taken, and then the first by name in any case.

## What's proved, and what's only tested
The proofs start once the files have been read, and stop before the report is put into words.
`stet prove --thorough` checks them, and `stet test --thorough --scripts` runs the tests.

These are proved for every input:
- Comparing and grouping drop or alter no machine and no unrecognized name, and judge every machine
  by the day that was asked for.
- A machine's build, with its group and individual differences, gives exactly its normalized
  inventory. No difference is made up, or is both in a group and individual.
- A difference is excused just when one of the machine's exceptions is for that change and is in
  force that day. So an expired one excuses nothing.
- A difference is routine just when it's an extra that isn't excused, and a routine row in force for
  the machine's role fits it. It gets the first of those rows' kinds. No `name` row covers a recognized
  product, and with `--strict` nothing is routine.
- No excused or routine difference is in a group. Before grouping, a machine has just the unexplained
  differences that it would have without its routine software. That the groups and unusual machines
  then come out the same is only tested.
- The unusual machines are just those with an unexplained difference, and those with most come first.
- No difference is left unexplained on 25 or more machines, unless they're fewer than `--min-machines`.
- No group of fewer than ten machines is made of unrecognized names alone. That a group counts no
  machine twice, and lists no machine or product that doesn't belong in it, is only tested.
- Dropping those small groups leaves every other group's machines and differences as they were. Any
  group that's then made for a leftover name has at least 25 machines.
- A name that isn't recognized keeps its original spelling.
- A name is recognized just when catalog rows fit it, and those that remain are all for one product,
  as under "Tags". It's then taken for that product. A row only fits a name that has all of its tags,
  and adding a tag that no row has doesn't change a recognized name's product.
- The order of the catalog's rows never changes what a name means. Adding a row keeps the others and
  adds just that one, or nothing if it's refused. A well-formed row is only refused if it clashes with
  another. Telling which rows clash, and that each clash is refused, is only tested.
- A suite is recognized just when all of its components are there, and it doesn't lie within a larger
  suite that's all there. Folding components into suites loses and adds nothing.

Every run checks that no difference of a machine is put in a group twice, or in two groups. Given
that check, it's proved that the groups and each machine's own list of differences agree on which
are in which group.

These jobs are only tested:
- Reading the files, and finding today's date. That includes giving each machine its build, inventory
  and exceptions, telling that it can't be compared, and turning a row's suite into its components.
- Reading a name's trademark signs, splitting it into words and tags, and telling whether it fits a
  catalog row's words and version, or a routine row's words and tags.
- Reusing what a name was found to mean for the inventory's other rows with that name and version.
- Choosing the groups, ordering them and guessing their histories, and that the order of rows doesn't
  change them.
- Printing the report, `--machine` and the JSON, and which names "Unrecognized products" leaves out.

Tests write generated fleets as CSV, and rebuild each inventory from the plain report, from
`--machine` and from the JSON. They check the exceptions, unrecognized names and machines that weren't
compared in all three, and the report's counts. With drawn routine rows, they check the report and the
JSON, and compare the report with that of the same fleet without its routine software. Another test
finds five planted histories among 20,000 noisy machines. Headings are compared with a plain model on
drawn fleets with overlapping builds, and trademark signs are tried at any place in drawn names. A
script checks that the report and the JSON take about as long with 2,000 roles as with 20.

## Time and memory
Expect a fleet of 100,000 machines, with up to ten million inventory rows, to take five to ten seconds
and about 2 GB, whether it has 20 roles or 2,000. What costs more is the number of differences. If each
of those machines has a hundred unrelated names that the catalog doesn't know, expect one or two
minutes and 5 to 6 GB. Declaring such software routine shortens that, though not with `--strict`.
