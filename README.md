# zones
A read-only store that reduces hosted domains to shared record templates and small differences. SPEC.md describes it.
