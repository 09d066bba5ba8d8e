// Package shop is a small storefront that keeps its listings in memory.
package shop

import (
	"cmp"
	"context"
	"slices"

	"basket"
)

const pageSize = 20

// Tariff is how a seller charges for a parcel, and which it refuses.
type Tariff struct {
	Fee      basket.Kurus
	PerBook  basket.Kurus
	FreeFrom basket.Kurus // Shipping is free if the books cost this much. Zero means never.
	Minimum  basket.Kurus // A parcel is refused if its books cost less than this.
	MaxBooks int          // A parcel is refused if it has more books than this. Zero means no cap.
}

// Shop implements basket.Storefront. Searches may share one, as long as nothing changes it.
type Shop struct {
	Shelves  map[string][]basket.Offer // Each title's offers, cheapest first.
	Tariffs  map[int64]Tariff
	listings int64
}

// New returns a shop with nothing on sale.
func New() *Shop {
	return &Shop{Shelves: map[string][]basket.Offer{}, Tariffs: map[int64]Tariff{}}
}

// List puts a copy on sale, under the next listing id. The first is 1.
func (s *Shop) List(title string, offer basket.Offer) {
	s.listings++
	offer.Listing = s.listings
	shelf := s.Shelves[title]
	at, _ := slices.BinarySearchFunc(shelf, offer, func(a, b basket.Offer) int {
		return cmp.Or(cmp.Compare(a.Price, b.Price), cmp.Compare(a.Listing, b.Listing))
	})
	s.Shelves[title] = slices.Insert(shelf, at, offer)
}

// Offers returns one page of a title's offers.
func (s *Shop) Offers(_ context.Context, title string, skip int) ([]basket.Offer, error) {
	rest := s.Shelves[title][skip:]
	return rest[:min(pageSize, len(rest))], nil
}

// Quote applies the seller's tariff to a parcel.
func (s *Shop) Quote(_ context.Context, seller int64, copies []basket.Offer) (basket.Kurus, error) {
	var worth basket.Kurus
	for _, offer := range copies {
		worth += offer.Price
	}

	tariff := s.Tariffs[seller]
	if worth < tariff.Minimum || (tariff.MaxBooks > 0 && len(copies) > tariff.MaxBooks) {
		return 0, basket.ErrRefused
	}
	if tariff.FreeFrom > 0 && worth >= tariff.FreeFrom {
		return 0, nil
	}
	return tariff.Fee + tariff.PerBook*basket.Kurus(len(copies)), nil
}
