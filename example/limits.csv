name,jurisdictions,counting,max_days,window_days,warn_at,applies_to
Canada stay,CA-ON;CA-QC,any_part,21,90,17,visitors
