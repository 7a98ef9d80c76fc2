# Addresses Given to Strangers

An HTTP service that keeps a family's disposable email aliases. SPEC.md says what it's for.
