{"request": 7, "level": "info", "msg": "Charging the card that ends in 4242"}
{"request": 8, "level": "info", "msg": "Sending wire W-17 for 250.00 to Ann Lee"}
{"request": 7, "level": "info", "msg": "Settled C-90"}
