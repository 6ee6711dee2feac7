// Learns a service's weekly rhythm from its request counts, and forecasts the coming hour.
