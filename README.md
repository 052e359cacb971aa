# The Back of the Sampler

A puzzle about reading an embroidery from behind. It's being built, and SPEC.md says what it will be.
