# How many times to connect.
5000
