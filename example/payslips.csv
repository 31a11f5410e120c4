performer,paid,kind,from,to,amount,city,jurisdiction
Ada Okafor,2026-12-24,salary,2026-12-07,2026-12-20,3400.00,,
Ada Okafor,2026-12-24,fee,2026-12-19,,212.50,,
Ada Okafor,2027-01-07,salary,2026-12-21,2027-01-03,3400.00,,
Ada Okafor,2027-01-07,fee,2026-12-31,,212.50,,
Ada Okafor,2027-01-21,salary,2027-01-04,2027-01-17,3400.00,,
Luis Peña,2026-12-24,salary,2026-12-07,2026-12-20,3250.00,,
Luis Peña,2027-01-07,salary,2026-12-21,2027-01-03,3250.00,,
Luis Peña,2027-01-07,fee,2026-12-21,,150.00,Boston,US-MA
Luis Peña,2027-01-21,salary,2027-01-04,2027-01-17,3250.00,,
Mei Tran,2027-01-07,salary,2026-12-21,2027-01-03,3100.00,,
Mei Tran,2027-01-21,salary,2027-01-04,2027-01-17,2657.14,,
Ada Okafor,2026-12-24,allowance,2026-12-07,2026-12-20,595.00,,
Ada Okafor,2026-12-24,tax,2026-12-07,2026-12-20,433.50,,US
Ada Okafor,2026-12-24,tax,2026-12-07,2026-12-20,102.00,,US-MA
Ada Okafor,2027-01-07,allowance,2026-12-21,2027-01-03,1190.00,,
Ada Okafor,2027-01-07,tax,2026-12-21,2027-01-03,433.50,,US
Ada Okafor,2027-01-07,tax,2026-12-21,2027-01-03,325.00,,CA-ON
Ada Okafor,2027-01-21,allowance,2027-01-04,2027-01-17,1190.00,,
Ada Okafor,2027-01-21,tax,2027-01-04,2027-01-17,408.00,,US
Ada Okafor,2027-01-21,tax,2027-01-04,2027-01-17,135.00,,US-NY
Ada Okafor,2027-01-21,tax,2027-01-04,2027-01-17,98.00,New York,US-NY
