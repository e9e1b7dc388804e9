# Meet by Spoken Code

A TCP relay that joins two callers by a code of five words.
