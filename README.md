# Fading Grid Usage

An HTTP service that meters physics groups' computing across unequal sites, lets old usage fade, and
turns the result into priorities and throttles.
