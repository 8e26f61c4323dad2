# intmap

An immutable map from signed 64-bit integers to values, as a package for Stet programs. SPEC.md
says what it has to do.
