Workstations against their builds on 2027-01-07
  11 machines: 2 as approved, 7 explained by groups, 2 unusual
  29 differences: 24 in groups, 1 excused, 4 unexplained
  1 other machine not compared

  Group  Machines  Differences  Likely history
      1         4            4  an unfinished upgrade
      2         3            3  the Finance build in place of their own

Group 1: an unfinished upgrade
  missing  Excel 2021 (part of Office 2021)
  missing  Outlook 2021 (part of Office 2021)
  extra    Excel 2016
  extra    Outlook 2016
  Roles: Finance (2), Sales (2)
  Machines: WS-03, WS-04, WS-05
  Also: WS-06
    but not:  extra    Outlook 2016

Group 2: the Finance build in place of their own
  missing  Sales Desk
  extra    SAP GUI
  extra    Tax Filer
  Roles: Sales (3)
  Machines: WS-07, WS-08, WS-09

Unusual machines
  WS-11 (Sales)
    missing  Zoom
    extra    "Zoom Workplace Free Edition" (unrecognized)
    extra    "µTorrent" (unrecognized)
  WS-10 (Finance)
    extra    Visio [exception ended 2026-12-31: audit diagrams]

Excused by exceptions
  WS-02 (Finance)
    extra    Visio [excused until 2027-03-31: office move]

Unrecognized products
  "Zoom Workplace Free Edition" on 1 machine, version 6.0
  "µTorrent" on 1 machine, version 3.6

Not compared
  WS-12: it isn't in the inventory
