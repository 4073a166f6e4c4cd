# Account export in parts

A TCP server that keeps customers' records, and exports them in numbered parts. SPEC.md is the brief.
