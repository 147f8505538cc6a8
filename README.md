# Growing Log Receiver

A TCP server that keeps exact copies of log files while they grow. SPEC.md describes it.
