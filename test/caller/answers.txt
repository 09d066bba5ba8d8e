page limit ["B" "C"] (basket: page limit, and the pages ran out for ["B" "C"])
60,00 TL page limit <nil>
130,00 TL page limit <nil>
page limit ["A"] (basket: page limit, with no parcel accepted for ["A"])
out of time [] (basket: context canceled)
out of time [] (basket: context canceled)
