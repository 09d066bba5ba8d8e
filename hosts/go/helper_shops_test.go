// Shops and reading lists that several test files use.

package basket_test

import (
	"fmt"
	"math/rand/v2"

	"basket"
	"basket/shop"
)

func anyCopyOf(titles ...string) (wants []basket.Want) {
	for _, title := range titles {
		wants = append(wants, basket.Want{Title: title})
	}
	return wants
}

func goodCopiesOf(titles ...string) []basket.Want {
	wants := anyCopyOf(titles...)
	for i := range wants {
		wants[i].WorstCondition = basket.Good
	}
	return wants
}

// listAt puts a good copy on sale, from a seller who charges 50 TL for any parcel that it accepts.
func listAt(s *shop.Shop, title string, seller int64, price basket.Kurus) {
	s.List(title, basket.Offer{Seller: seller, Price: price, Condition: basket.Good})
	if _, ok := s.Tariffs[seller]; !ok {
		s.Tariffs[seller] = shop.Tariff{Fee: 50_00}
	}
}

var twoTitles = []basket.Want{{Title: "İnce Memed"}, {Title: "Huzur"}}

func smallShop() *shop.Shop {
	s := shop.New()
	s.List("İnce Memed", basket.Offer{Seller: 7, Price: 80_50, Condition: basket.Fair, Edition: 3})
	s.List("İnce Memed", basket.Offer{Seller: 7, Price: 95_00, Condition: basket.LikeNew, Edition: 4})
	s.List("Huzur", basket.Offer{Seller: 7, Price: 60_25, Condition: basket.VeryGood})
	s.Tariffs[7] = shop.Tariff{Fee: 39_90, PerBook: 5_01}
	return s
}

// marketplace makes up a shop like a real one: a few large sellers have most titles, many small
// ones have one or two, and about half of them ship free above some amount.
func marketplace(seed uint64, titles, offersEach, sellers int) (*shop.Shop, []basket.Want) {
	rng := rand.New(rand.NewPCG(seed, 1))
	s := shop.New()
	for seller := range int64(sellers) {
		tariff := shop.Tariff{Fee: basket.Kurus(40_00 + rng.IntN(40_00)), PerBook: basket.Kurus(rng.IntN(5_00))}
		if rng.IntN(2) == 0 {
			tariff.FreeFrom = basket.Kurus(300_00 + 50_00*rng.IntN(10))
		}
		s.Tariffs[seller] = tariff
	}

	wants := make([]basket.Want, titles)
	for i := range wants {
		wants[i] = basket.Want{Title: fmt.Sprint("title ", i), WorstCondition: basket.Fair}
		lowest := 40_00 + rng.IntN(120_00)
		for range offersEach {
			skew := rng.Float64()
			s.List(wants[i].Title, basket.Offer{
				Seller:    int64(skew * skew * float64(sellers)),
				Price:     basket.Kurus(lowest + rng.IntN(2*lowest)),
				Condition: basket.Condition(rng.IntN(5)),
			})
		}
	}
	return s, wants
}

// fussyMarketplace gives a third of the sellers a cap of three books, and a third a 150 TL minimum.
// Seller 0 is the largest, and has the cap, the minimum or neither as `shift` is 0, 1 or 2.
func fussyMarketplace(seed uint64, titles, offersEach, sellers int, shift int64) (*shop.Shop, []basket.Want) {
	s, wants := marketplace(seed, titles, offersEach, sellers)
	for seller, tariff := range s.Tariffs {
		switch (seller + shift) % 3 {
		case 0:
			tariff.MaxBooks = 3
		case 1:
			tariff.Minimum = 150_00
		}
		s.Tariffs[seller] = tariff
	}
	return s, wants
}
