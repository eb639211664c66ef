# dateword
A date and time packed as calendar fields in one integer, as a Stet package. SPEC.md says what it's for.
