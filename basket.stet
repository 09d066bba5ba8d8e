// Finds the cheapest basket of used books, shipping included.
