// This is a storefront in a module of its own, which test/builds.sh builds in several ways.
package main

import (
	"context"
	"errors"
	"fmt"

	"basket"
	"basket/shop"
)

// store gives three offers to a page, and runs out of time at one title if it's told to.
type store struct {
	*shop.Shop
	slowTitle string
	cancel    func()
}

func (s store) Offers(ctx context.Context, title string, skip int) ([]basket.Offer, error) {
	if title == s.slowTitle {
		s.cancel()
		return nil, ctx.Err()
	}
	page, err := s.Shop.Offers(ctx, title, skip)
	return page[:min(3, len(page))], err
}

func report(found basket.Basket, err error) {
	var stopped *basket.StoppedError
	if errors.As(err, &stopped) {
		fmt.Printf("%s %q (%v)\n", stopped.Reason, stopped.Titles, err)
	} else {
		fmt.Println(found.Total, found.Outcome, err)
	}
}

func main() {
	// Only A has a good copy on its first page.
	buried := shop.New()
	for _, seller := range []int64{1, 2, 8} {
		buried.Tariffs[seller] = shop.Tariff{Fee: 50_00}
	}
	buried.List("A", basket.Offer{Seller: 1, Price: 10_00, Condition: basket.Good})
	wants := []basket.Want{{Title: "A", WorstCondition: basket.Good}}
	for _, title := range []string{"B", "C"} {
		for _, price := range []basket.Kurus{5_00, 6_00, 7_00} {
			buried.List(title, basket.Offer{Seller: 8, Price: price})
		}
		buried.List(title, basket.Offer{Seller: 2, Price: 10_00, Condition: basket.Good})
		wants = append(wants, basket.Want{Title: title, WorstCondition: basket.Good})
	}

	fussy := shop.New()
	fussy.Tariffs[1] = shop.Tariff{Fee: 50_00, Minimum: 100_00}
	fussy.Tariffs[2] = shop.Tariff{Fee: 50_00}
	fussy.List("A", basket.Offer{Seller: 1, Price: 40_00, Condition: basket.Good})
	fussy.List("B", basket.Offer{Seller: 2, Price: 10_00, Condition: basket.Good})

	ctx, cancel := context.WithCancel(context.Background())
	defer cancel()
	report(basket.Find(ctx, store{Shop: buried}, wants, basket.Limits{MaxPages: 1}))
	report(basket.Find(ctx, store{Shop: buried}, wants[:1], basket.Limits{MaxPages: 1}))
	report(basket.Find(ctx, store{Shop: buried}, wants, basket.Limits{MaxPages: 2}))
	report(basket.Find(ctx, store{Shop: fussy}, wants[:2], basket.Limits{MaxPages: 1}))

	// The context ends during the first of these, and before the second.
	report(basket.Find(ctx, store{buried, "B", cancel}, wants, basket.Limits{}))
	report(basket.Find(ctx, store{Shop: buried}, wants, basket.Limits{}))
}
