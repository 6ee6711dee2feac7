# Next Hour Load Forecaster

A library for a Go autoscaler. It learns a service's weekly rhythm from request counts, and says how much traffic to expect in the coming hour.
