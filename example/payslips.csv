performer,paid,kind,from,to,amount,city,jurisdiction
Ada Okafor,2026-12-24,salary,2026-12-07,2026-12-20,3400.00,,
Ada Okafor,2026-12-24,fee,2026-12-19,,212.50,,
Ada Okafor,2027-01-07,salary,2026-12-21,2027-01-03,3400.00,,
Ada Okafor,2027-01-07,fee,2026-12-31,,212.50,,
Ada Okafor,2027-01-21,salary,2027-01-04,2027-01-17,3400.00,,
Luis Peña,2026-12-24,salary,2026-12-07,2026-12-20,3250.00,,
Luis Peña,2027-01-07,salary,2026-12-21,2027-01-03,3250.00,,
Luis Peña,2027-01-07,fee,2026-12-21,,150.00,Boston,US-MA
Luis Peña,2027-01-21,salary,2027-01-04,2027-01-17,3250.00,,
Mei Tran,2027-01-07,salary,2026-12-21,2027-01-03,3100.00,,
Mei Tran,2027-01-21,salary,2027-01-04,2027-01-17,2657.14,,
