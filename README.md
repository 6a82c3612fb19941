# Witnessed Test Procedure

A TCP server that leads a verification engineer through a written bench test.
