# Shared house washing machine

A simulated washer, served over TCP, for an app that shares one to test against.
