// The dropped product beside its substitute, with what differs between them marked.
import ../basket/item { Product }
import ../rules/quote { Quote }
import ../words

pub data Offer { product: Product, quote: Quote }

pub view Comparison(before: Offer, after: Offer) {
  <div class="comparison">
    <OfferCard title="Dropped" offer={before} other={none}/>
    <OfferCard title="Substitute" offer={after} other={before}/>
  </div>
}

// Each fact is marked if it isn't so of the `other` offer.
view OfferCard(title: Str, offer: Offer, other: Offer?) {
  <section class="offer" aria-label={title}>
    <div class="shelf">
      <span class="eyebrow">{title}</span>
      <span class="price-tag">{words.pesos(offer.quote.price)}</span>
    </div>
    <h3>{offer.product.brand} " " <span>{offer.product.name}</span></h3>
    <dl>
      for fact in facts(offer) key fact.0 {
        is_changed = other is some(earlier) and not facts(earlier).has(fact)
        <div>
          <dt>{fact.0}</dt>
          <dd>
            if is_changed { <mark>{fact.1}</mark> } else { {fact.1} }
          </dd>
        </div>
      }
    </dl>
  </section>
}

fn facts(offer: Offer) -> List<(Text, Text)> {
  quote = offer.quote
  measures: List<(Text, Text)> = [
    ("Size", words.size(quote)),
    ("Unit price", "{words.unit_price(quote)} {words.per(quote.unit)}"),
  ]
  measures + offer.product.features
}
