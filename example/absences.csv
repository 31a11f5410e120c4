performer,from,to,reason,city,jurisdiction
Ada Okafor,2026-11-13,2026-11-15,leave,Montréal,CA-QC
Luis Peña,2026-12-29,2026-12-30,sick,,
Mei Tran,2027-01-11,2027-01-12,leave,Toronto,CA-ON
