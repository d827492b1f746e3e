# Import declaration approval desk

An HTTP service where customs brokers build import declarations. SPEC.md says what it's for.
