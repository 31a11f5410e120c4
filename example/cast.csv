performer,home_city,home_jurisdiction,joined,left
Ada Okafor,New York,US-NY,,
Luis Peña,Boston,US-MA,,
Mei Tran,Toronto,CA-ON,2026-12-21,
