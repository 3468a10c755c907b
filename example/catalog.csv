product,name,version
Word 2021,Microsoft Word 2021,
Excel 2021,Microsoft Excel 2021,
Outlook 2021,Microsoft Outlook 2021,
Excel 2016,Microsoft Excel 2016,
Outlook 2016,Microsoft Outlook 2016,
Outlook 2016,MS Outlook 2016,
Zoom,Zoom Workplace,6
Sales Desk,Sales Desk #,
SAP GUI,SAP GUI for Windows 8.#,
Tax Filer,Tax Filer,
Visio,Microsoft Visio #,
