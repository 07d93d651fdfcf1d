bank_routing,bank_name,company_name,company_id
011000015,First Example Bank,Acme Payroll,1123456789
