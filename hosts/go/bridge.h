#include <stdlib.h>

#include "lib/basket.h"

// The header also defines these types as macros, which cgo can't match up between two Go files.
#undef basket_Text
#undef basket_WantSlice

// How a call to the Go storefront ended.
typedef enum { ANSWERED, OUT_OF_TIME, BROKEN } Reply;

// Runs a search whose questions go to the Go value that `call` is a handle to.
basket_TryStatus find_with(uintptr_t call, basket_Heap *heap, basket_WantSlice wants,
                           basket_Limits limits, basket_BasketOrProblemOrStoppedOrTrouble *result);
