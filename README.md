# aliquot

A library for C programs that reads land descriptions such as `N/2 SW/4 Sec 12`. SPEC.md says what it's for.
