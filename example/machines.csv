machine,role
WS-01,Sales
WS-02,Finance
WS-03,Sales
WS-04,Sales
WS-05,Finance
WS-06,Finance
WS-07,Sales
WS-08,Sales
WS-09,Sales
WS-10,Finance
WS-11,Sales
WS-12,Sales
