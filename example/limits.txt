# The igniters fire while the engine is cranked through the starting range.
ignite = n2 >= 12 and n2 < 55 and start
