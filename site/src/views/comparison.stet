// The dropped product beside its substitute, with what differs between them marked.
import icons
import ../basket/item { Product }
import ../rules/quote { Quote }
import ../words
import ./long_text { LongText }
import ./packaging { Package, scale_beside }

pub data Offer { product: Product, quote: Quote }

pub view Comparison(before: Offer, after: Offer, emblem: icons.Drawing) {
  <div class="comparison">
    <OfferCard offer={before} other={after} emblem={emblem} is_substitute={false}/>
    <OfferCard offer={after} other={before} emblem={emblem} is_substitute={true}/>
  </div>
}

view OfferCard(offer: Offer, other: Offer, emblem: icons.Drawing, is_substitute: Bool) {
  title = if is_substitute { "Substitute" } else { "Dropped" }
  scale = scale_beside(offer.quote, other.quote)
  other_scale = scale_beside(other.quote, offer.quote)

  <section class="offer" aria-label={title}>
    <div class="shelf">
      <span class="eyebrow">{title}</span>
      <Package
        class="goods"
        product={offer.product}
        emblem={emblem}
        scale={scale}
        ghost={if is_substitute and scale != other_scale { some(other_scale) } else { none }}
      />
      <span class="price-tag">{words.pesos(offer.quote.price)}</span>
    </div>
    <h3>{offer.product.brand} " " <span><LongText text={offer.product.name}/></span></h3>
    <dl>
      for fact in facts(offer, other.quote) key fact.0 {
        is_changed = is_substitute and not facts(other, offer.quote).has(fact)
        <div>
          <dt>{fact.0}</dt>
          <dd>
            if is_changed {
              <mark><LongText text={fact.1}/></mark>
            } else {
              <LongText text={fact.1}/>
            }
          </dd>
        </div>
      }
    </dl>
  </section>
}

fn facts(offer: Offer, beside: Quote) -> List<(Text, Text)> {
  claim never panics

  quote = offer.quote
  measures: List<(Text, Text)> = [
    ("Size", words.size(quote)),
    ("Unit price", "{words.unit_price(quote, beside)} {words.per(quote, beside)}"),
  ]
  measures + offer.product.features
}
