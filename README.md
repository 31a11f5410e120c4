# Tour Days and Earnings

`tourdays` rolls a touring musical's itinerary and pay slips into each performer's days, earnings and allowances by place.
