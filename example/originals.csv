trace,date,direction,routing,account,name,amount,account_type,class
011000010000001,2026-12-30,debit,011000015,00420042,Ann Lee,120.00,checking,PPD
011000010000002,2027-01-04,credit,021000021,00770077,Bo Diaz,2500.00,checking,CCD
011000010000003,2026-12-29,debit,011000015,00130013,Cy Okafor,45.10,savings,PPD
011000010000004,2027-01-05,debit,021000021,00990099,Di Novak,80.00,savings,WEB
011000010000004,2027-01-06,debit,021000021,00550055,Ed Sato,80.00,checking,WEB
