# Popular Sire Limits

An HTTP service that caps how much one stud dog may contribute to a rare breed. SPEC.md describes it.
