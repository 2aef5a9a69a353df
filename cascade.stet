// Keeps the final style of each element of a page current, and explains why one rule beat another.
