from,to,activity,city,jurisdiction
2026-12-07,2026-12-12,rehearsal,New York,US-NY
2026-12-13,,layoff,,
2026-12-14,,travel,Boston,US-MA
2026-12-15,2026-12-20,show,Boston,US-MA
2026-12-21,,travel,Toronto,CA-ON
2026-12-22,2026-12-27,show,Toronto,CA-ON
2026-12-28,,rest,Toronto,CA-ON
2026-12-29,2027-01-07,show,Toronto,CA-ON
2027-01-08,,travel,Buffalo,US-NY
2027-01-09,2027-01-16,show,Buffalo,US-NY
2027-01-17,,travel,,
