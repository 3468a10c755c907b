role,product
Sales,Office 2021
Sales,Zoom
Sales,Sales Desk
Finance,Office 2021
Finance,Zoom
Finance,SAP GUI
Finance,Tax Filer
