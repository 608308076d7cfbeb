08/Jan/2027 03:00:01 INFO Thread-1 Charging the card that ends in 4242
08/Jan/2027 03:00:01 INFO Thread-2 Sending wire W-17 for 250.00 to Ann Lee
08/Jan/2027 03:00:02 INFO Thread-1 Settled C-90
08/Jan/2027 03:00:03 INFO Thread-2 Settled W-17
