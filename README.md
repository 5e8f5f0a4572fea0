# Layered Claim Coverage Trials

A claims server that runs losses through deductibles and stacked policy limits. See SPEC.md.
