// Reads land descriptions such as "N/2 SW/4 Sec 12", for a records program in C.
