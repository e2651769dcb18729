# Lumber cutting counter

A TCP server that turns a customer's list of lumber lengths into a quote and a cutting plan, and
then guides the saw operator through it. So far it keeps the offcut rack.
