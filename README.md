# basket

Finds the cheapest basket of used books, shipping included, for a storefront written in Go.
