// Makes reading lists, and picks out what a basket bought.

import /basket { Basket }
import /src/books { Want }

pub fn any_copy_of(titles: [Str]) -> List<Want> { titles.map(title => Want { title }) }

pub fn good_copies_of(titles: [Str]) -> List<Want> {
  titles.map(title => Want { title, worst_condition: :good })
}

pub fn numbered_titles(count: Size) -> List<Want> {
  List.filled_by(count, number => Want { title: "title {number}" })
}

pub fn titles(basket: Basket) -> List<Text> { basket.purchases.map(bought => bought.title) }

pub fn sellers(basket: Basket) -> List<Int> { basket.purchases.map(bought => bought.offer.seller) }

pub fn listings(basket: Basket) -> List<Int> {
  basket.purchases.map(bought => bought.offer.listing)
}
