machine,allows,product,from,until,reason
WS-02,extra,Visio,2026-10-01,2027-03-31,office move
WS-10,extra,Visio,,2026-12-31,audit diagrams
