// Passes the library's questions on to Go.

#include "lib/basket_rt.c"
#include "lib/basket_try.c"

#include "_cgo_export.h"

// The library's operations take no context, but they run on the thread that called it, which
// does nothing else until the search ends.
static __thread uintptr_t current_call;

basket_TryStatus find_with(uintptr_t call, basket_Heap *heap, basket_WantSlice wants,
                           basket_Limits limits, basket_BasketOrProblemOrStoppedOrTrouble *result) {
  current_call = call;
  return basket_try_find(heap, wants, &limits, result);
}

static basket_Trouble trouble_of(Reply reply) {
  return reply == OUT_OF_TIME ? basket_Trouble_out_of_time : basket_Trouble_broken;
}

basket_OfferListOrTrouble basket_Storefront_offers(basket_Str title, int64_t skip) {
  basket_OfferList page = {0};
  Reply reply = goOffers(current_call, title, skip, &page);
  if (reply == ANSWERED) {
    return (basket_OfferListOrTrouble){.kind = basket_OfferListOrTrouble_ok, .ok = page};
  }

  return (basket_OfferListOrTrouble){.kind = basket_OfferListOrTrouble_failed, .failed = trouble_of(reply)};
}

basket_QuoteOrTrouble basket_Storefront_quote(int64_t seller, basket_OfferSlice copies) {
  basket_Quote quote = {0};
  Reply reply = goQuote(current_call, seller, copies, &quote.fee, &quote.kind);
  if (reply == ANSWERED) {
    return (basket_QuoteOrTrouble){.kind = basket_QuoteOrTrouble_ok, .ok = quote};
  }

  return (basket_QuoteOrTrouble){.kind = basket_QuoteOrTrouble_failed, .failed = trouble_of(reply)};
}

bool basket_Storefront_is_out_of_time(void) { return goIsOutOfTime(current_call); }
