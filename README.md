# Contract Terms Playbook

Judges a proposed contract against a client's preferred and fallback positions.
