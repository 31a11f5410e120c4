jurisdiction,city,from,counting,daily_allowance,travel_allowance
US-NY,,,any_part,68,51
US-NY,New York,,,92,69
US-MA,,,any_part,80,60
CA-ON,,,midnight,76,57
CA-ON,,2027-01-01,,78,58.50
CA-QC,,,midnight,72,54
US,,,any_part,0,0
