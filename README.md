# Customer text notice runs

An HTTP service that prepares a bank's bulk text notices. SPEC.md describes it.
