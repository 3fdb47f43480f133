# fragments

A Stet package that reconstructs earlier states from present values, backups and an incomplete audit
trail. SPEC.md describes it.
