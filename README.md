# blanks
A Stet package for a sequence with blanks of unknown length, which are filled later, in any order.
