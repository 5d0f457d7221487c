# curvetube

A Stet package that compares a recorded signal with a reference, under tolerances in both time and value.
