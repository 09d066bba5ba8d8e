// Demo buys a student's reading list from a small made-up marketplace.
package main

import (
	"context"
	"fmt"
	"log"
	"time"

	"basket"
	"basket/shop"
)

const (
	kadikoy = iota
	beyazit
	kizilay
	alsancak
)

var sellerNames = []string{"Kadıköy Sahaf", "Beyazıt Kitap", "Kızılay Kitabevi", "Alsancak Sahaf"}

var readingList = []basket.Want{
	{Title: "Calculus", OldestEdition: 8, WorstCondition: basket.Good},
	{Title: "Tutunamayanlar", WorstCondition: basket.Fair},
	{Title: "İnce Memed"},
	{Title: "Huzur"},
	{Title: "Çalıkuşu"},
	{Title: "Aylak Adam", NewestEdition: 1},
	{Title: "Yaban"},
}

func marketplace() *shop.Shop {
	s := shop.New()
	s.Tariffs[kadikoy] = shop.Tariff{Fee: 64_90, FreeFrom: 500_00}
	s.Tariffs[beyazit] = shop.Tariff{Fee: 44_90, PerBook: 5_00, MaxBooks: 3}
	s.Tariffs[kizilay] = shop.Tariff{Fee: 59_99}
	s.Tariffs[alsancak] = shop.Tariff{Fee: 54_50, FreeFrom: 750_00, Minimum: 150_00}

	list := func(title string, seller int64, price basket.Kurus, condition basket.Condition, edition int) {
		s.List(title, basket.Offer{Seller: seller, Price: price, Condition: condition, Edition: edition})
	}
	list("Calculus", beyazit, 150_00, basket.Good, 5)
	list("Calculus", kizilay, 280_00, basket.Good, 8)
	list("Calculus", kadikoy, 310_00, basket.VeryGood, 9)
	list("Tutunamayanlar", alsancak, 60_00, basket.Poor, 12)
	list("Tutunamayanlar", alsancak, 115_00, basket.Good, 40)
	list("Tutunamayanlar", kadikoy, 129_50, basket.Fair, 31)
	list("İnce Memed", kadikoy, 55_00, basket.Fair, 0)
	list("İnce Memed", kadikoy, 62_50, basket.LikeNew, 20)
	list("Huzur", beyazit, 70_00, basket.Good, 0)
	list("Huzur", kizilay, 74_75, basket.VeryGood, 15)
	list("Çalıkuşu", beyazit, 35_25, basket.Good, 0)
	list("Aylak Adam", alsancak, 48_00, basket.Good, 7)
	list("Yaban", alsancak, 30_00, basket.Good, 0)
	return s
}

func main() {
	ctx, cancel := context.WithTimeout(context.Background(), 2*time.Second)
	defer cancel()

	found, err := basket.Find(ctx, marketplace(), readingList, basket.Limits{})
	if err != nil {
		log.Fatal(err)
	}

	for _, parcel := range found.Parcels {
		fmt.Println(sellerNames[parcel.Seller])
		for _, bought := range found.Purchases {
			if bought.Offer.Seller == parcel.Seller {
				fmt.Printf("  %-16s %10v\n", bought.Title, bought.Offer.Price)
			}
		}
		fmt.Printf("  %-16s %10v\n", "shipping", parcel.Shipping)
	}

	for _, title := range found.Unavailable {
		fmt.Println("Unavailable:", title)
	}
	for _, title := range found.Unshippable {
		fmt.Println("Unshippable:", title)
	}
	if found.Outcome == basket.Cheapest {
		fmt.Printf("Total: %v, and no basket is cheaper\n", found.Total)
	} else {
		fmt.Printf("Total: %v, and no basket is under %v (%s)\n", found.Total, found.LowerBound, found.Outcome)
	}
}
