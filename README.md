# framex

Recovers a probe's instrument packets from damaged recordings of its frames. SPEC.md has the brief.
