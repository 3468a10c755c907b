machine,name,version
WS-01,Microsoft® Word 2021 - en-us,16.0
WS-01,Microsoft® Excel 2021 - en-us,16.0
WS-01,Microsoft® Outlook 2021 - en-us,16.0
WS-01,Zoom Workplace (64-bit),6.2.1
WS-01,Sales Desk 12.1,
WS-02,MICROSOFT Word 2021 (x64),16.0
WS-02,MICROSOFT Excel 2021 (x64),16.0
WS-02,MICROSOFT Outlook 2021 (x64),16.0
WS-02,Zoom Workplace (64-bit),6.2.2
WS-02,SAP GUI for Windows 8.00,
WS-02,Tax Filer(TM),4
WS-02,Microsoft Visio 2021,16.0
WS-03,Microsoft Word 2021,16.0
WS-03,Microsoft Excel 2016,16.0
WS-03,MS Outlook 2016,16.0
WS-03,Zoom Workplace (64-bit),6.2.3
WS-03,Sales Desk 12.1,
WS-04,Microsoft® Word 2021 - en-us,16.0
WS-04,Microsoft® Excel 2016 - en-us,16.0
WS-04,MS Outlook 2016,16.0
WS-04,Zoom Workplace (64-bit),6.2.4
WS-04,Sales Desk 12.1,
WS-05,MICROSOFT Word 2021 (x64),16.0
WS-05,MICROSOFT Excel 2016 (x64),16.0
WS-05,MS Outlook 2016,16.0
WS-05,Zoom Workplace (64-bit),6.2.5
WS-05,SAP GUI for Windows 8.00,
WS-05,Tax Filer(TM),4
WS-06,Microsoft Word 2021,16.0
WS-06,Microsoft Excel 2016,16.0
WS-06,Zoom Workplace (64-bit),6.2.6
WS-06,SAP GUI for Windows 8.00,
WS-06,Tax Filer(TM),4
WS-07,Microsoft® Word 2021 - en-us,16.0
WS-07,Microsoft® Excel 2021 - en-us,16.0
WS-07,Microsoft® Outlook 2021 - en-us,16.0
WS-07,Zoom Workplace (64-bit),6.2.7
WS-07,SAP GUI for Windows 8.00,
WS-07,Tax Filer(TM),4
WS-08,MICROSOFT Word 2021 (x64),16.0
WS-08,MICROSOFT Excel 2021 (x64),16.0
WS-08,MICROSOFT Outlook 2021 (x64),16.0
WS-08,Zoom Workplace (64-bit),6.2.8
WS-08,SAP GUI for Windows 8.00,
WS-08,Tax Filer(TM),4
WS-09,Microsoft Word 2021,16.0
WS-09,Microsoft Excel 2021,16.0
WS-09,Microsoft Outlook 2021,16.0
WS-09,Zoom Workplace (64-bit),6.2.9
WS-09,SAP GUI for Windows 8.00,
WS-09,Tax Filer(TM),4
WS-10,Microsoft® Word 2021 - en-us,16.0
WS-10,Microsoft® Excel 2021 - en-us,16.0
WS-10,Microsoft® Outlook 2021 - en-us,16.0
WS-10,Zoom Workplace (64-bit),6.2.10
WS-10,SAP GUI for Windows 8.00,
WS-10,Tax Filer(TM),4
WS-10,Microsoft Visio 2021,16.0
WS-11,MICROSOFT Word 2021 (x64),16.0
WS-11,MICROSOFT Excel 2021 (x64),16.0
WS-11,MICROSOFT Outlook 2021 (x64),16.0
WS-11,Zoom Workplace Free Edition,6.0
WS-11,µTorrent,3.6
WS-11,Sales Desk 12.1,
