# Lobby escort dispatch

A TCP server where lobby kiosks wait for an escort who is cleared for every zone that a visitor needs.
