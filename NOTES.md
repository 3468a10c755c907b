# Notes

## Open questions
None.

## Rules that must always hold
1. A machine's approved build, with its group differences and its individual differences, gives
   exactly its normalized inventory, routine software included. No difference is made up, and none is
   counted twice.
2. An expired exception excuses nothing. Nor does one that hasn't begun, or that's for something else.
3. An unrecognized product, routine or not, is always shown under its original name, and is never taken
   for a similar approved one. "Unrecognized products" leaves out a name only if, on every machine that
   has it, a routine row in force for that machine fits it.
4. A suite is only reported when all of its components are. In a build or an inventory it then always
   is, unless it lies within a larger suite that's reported.
5. The order of the rows never changes what a name means, or which groups the same data gives.
6. A name is only taken for a product if it has every tag of one of that product's rows, and no row
   that fits has those tags and more. Adding a tag that no catalog row has never changes that product.
7. A trademark sign that isn't directly before a letter, a digit, `#` or `*` never changes what a
   name means.
8. Every machine is either compared, on the report's day, or listed as not compared.
9. No excused or routine difference is in a group, and every machine with a difference that isn't
   excused, routine or in a group is listed as unusual.
10. No group of fewer than ten machines is made of unrecognized names alone, and no difference is left
    unexplained on 25 or more machines, unless they're fewer than `--min-machines`. Dropping a group
    for the first reason, or making one for the second, changes no other group's machines, differences
    or heading, nor their order.
11. Software is routine only where a row in force for that machine's role fits it. Nothing missing is
    ever routine, and no `name` row covers a recognized product. The groups' machines and differences,
    and the unusual machines, are just what they'd be if the routine software weren't installed.
12. With `--strict`, routine.csv isn't read, and every answer is what it is without that file.
13. No group is called behind or ahead because a year was compared with a version that isn't one.
14. If a group's machines all have exactly the same build installed, its heading names no build with
    a product that they lack.

## Other rules
- Machines and roles are matched in any case. Products and suites have to be spelled in the other
  files just as they're defined, and one that isn't defined is an error.
- A machine or a role that's written in several cases is shown as it's first defined. A role that has
  no build is shown as that machine's last row has it.
- Cells may be separated by commas, semicolons, tabs or bars. A column that's read can't be there twice.
- A file that's a broken link, or a link out of the folder, is an error, even if it's optional.
- A suite with a product's name is refused. So is a machine with two roles, and an exception that has
  no end or ends before it begins.
- A catalog name may be nothing but tags, and then fits only names that are nothing but tags.
- An inventory row with neither a name nor a version only says that the machine was inventoried. A
  name of just spaces is an unrecognized name.
- Only its components show that a suite is installed, and not its own line in the inventory. That
  line can be cataloged as one more component, under a name of its own.
- A product that a machine lists twice counts once.
- Each spelling of an unrecognized name is its own item, whatever its versions, even if only a
  trademark sign sets it apart. No exception can excuse it until the catalog gives it one product.
- The letter or digit after a trademark sign may be of any script.
- An exception for a suite covers each of its components separately.
- An excused difference is an individual difference that's marked as excused, so a machine's approved
  build is just its role's.
- An exception that matches no difference isn't reported.
- routine.csv needs all five of its columns. A row that fits nothing isn't reported.
- Kinds are told apart by their spelling, so "Drivers" and "drivers" are two.
- A routine row doesn't give way to one with more tags, as a catalog row does. Only the kinds decide.
- In a routine name, only a word's last `*` can be a wildcard, and what comes before it stands for
  itself. So `KB*` fits "KB", and `**` and `#*` are allowed, for a word that begins with `*` or `#`.
  Such a word never fits a tag: `x*` doesn't fit "x64".
- A routine name with no words but tags, or none at all, as in "(R)", is refused. `3.12.#` isn't.
- The plain report writes an invisible or control character as <U+200B>. The JSON has the name as it is.
- A number in a product's name is a word of digits and dots, whose leading zeros don't count. So the
  first number of "7-Zip 2019" is 2019, and "Word2016" has none.
- When machines from several departments get one build, what they gained is one group, and what each
  department lost may be another, headed "approved software that was removed or never arrived".
- A group that rule 10 makes after others were dropped is ordered like any other, and comes last in a
  tie. It stays apart from an earlier group of the same name, so that name can have two.
