# pageturns

Breaks performance material into pages so that turns fall where the reader has a free hand.
