# Callbacks between incoming calls

An HTTP service that offers unemployment claimants telephone appointments, using only the staff time
that's left once the expected incoming calls are provided for. SPEC.md has the brief.
