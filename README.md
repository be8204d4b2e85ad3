# Before Pulling the Pump

A TCP dialogue that chooses a well repairer's next measurement.
