suite,component
Office 2021,Word 2021
Office 2021,Excel 2021
Office 2021,Outlook 2021
