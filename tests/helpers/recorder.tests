// A storefront that keeps the questions that it answers, and that can stop answering.

import /src/books { Kurus, Offer }
import /src/storefront { Quote, Storefront, Trouble }
import ./shop { Shop, Tariff }

// A page's title, and how many offers come before it.
pub type Page = (Text, Size)

pub type Question = page(Page) | quote(List<Offer>) | time

// How many more pages, quotes or questions of any kind a recorder will answer.
pub type Patience = endless | pages(Size) | quotes(Size) | questions(Size)

// Once it's asked for more than its patience allows, it's in trouble for good.
pub data Recorder {
  shop: Shop,
  patience: Patience = :endless,
  trouble: Trouble = :out_of_time,
  questions: List<Question> = [],
  has_failed: Bool = false,
}

// Puts copies on sale, from sellers who charge 50 lira for any parcel that they accept.
pub fn Recorder.list(edit self, title: Str, offers: [(Int, Kurus)]) {
  for (seller, price) in offers {
    @shop.list(title, seller, price)
    _ = @shop.tariffs.get_or_insert(seller, Tariff { fee: 50_00 })
  }
}

pub fn Recorder.pages(self) -> List<Page> {
  @questions.filter_map(question => if question is :page(page) { some(page) } else { none })
}

pub fn Recorder.parcels(self) -> List<List<Offer>> {
  @questions.filter_map(question => if question is :quote(copies) { some(copies) } else { none })
}

// The title of each page, run together, as in "ABAB".
pub fn Recorder.titles_asked(self) -> Text { @pages().map(page => page.0).join("") }

fn Recorder.answer(edit self, take question: Question) {
  match (@patience, question) {
    (:pages(0), :page(_)) | (:quotes(0), :quote(_)) | (:questions(0), _) => @has_failed = true
    (:pages(left), :page(_)) => @patience = :pages(left - 1)
    (:quotes(left), :quote(_)) => @patience = :quotes(left - 1)
    (:questions(left), _) => @patience = :questions(left - 1)
    else => {}
  }

  if @has_failed { fail @trouble }
  @questions.push(question)
}

pub Recorder is Storefront {
  fn offers(edit self, title: Str, skip: Size) -> List<Offer> {
    @answer(:page((title, skip)))
    @shop.page(title, skip)
  }

  fn quote(edit self, seller: Int, copies: [Offer]) -> Quote {
    @answer(:quote(copies))
    @shop.shipping(seller, copies)
  }

  fn is_out_of_time(edit self) -> Bool {
    // This question can't report any other trouble, so it doesn't count toward one.
    if @trouble != :out_of_time { return false }
    @answer(:time) catch _ { return true }
    false
  }
}
