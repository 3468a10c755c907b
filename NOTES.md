# Notes

## Open questions
- SPEC.md gives no file formats. The program reads a folder of CSV files, which README.md describes.
- Where does an excused difference go in "build + group + individual = inventory"? Here it's an
  individual difference that's marked as excused, so the approved build is just the role's.
- Does an exception still count on its last day? Here it does.
- Does a suite's own line in the inventory show that the suite is installed? Here only its
  components do. That line can be cataloged as one more component, under a name of its own.
- Must a machine have all of a group's differences to belong to it? Here three quarters will do, or
  each stray uninstall would split a group. The report says which ones don't apply to it.

## Rules that must always hold
1. A machine's approved build, with its group differences and its individual differences, gives
   exactly its normalized inventory.
2. No difference is made up, and none is counted twice.
3. An expired exception excuses nothing. Nor does one that hasn't begun, or that's for something else.
4. An unrecognized product is always shown under its original name, and is never taken for a
   similar approved one.
5. A suite is only reported when all of its components are.
6. The same data gives the same groups, in whatever order its rows come.
