# Which Layer Came First

A UDP server that keeps the order of an excavation's layers.
