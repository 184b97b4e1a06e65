// A field for a price, which may be typed with a peso sign before it.
import form_state
import page
import widgets/toasts
import ../fieldwork/entries
import ../rules/quote { Price }

// Only a field that's tied to a number reads it as the person's language writes it, and such a
// field refuses the sign. So what's typed is passed on, without its sign, to a hidden one.
pub view PriceField(label: Str, edit price: Price?) {
  var id = page.uuid()
  var typed = @price?.text() else ""
  live is_refused = @price is none and not @typed.is_blank()

  action read_entry(has_left: Bool = false) {
    queue if running

    await form_state.enter("price-{@id}", "price", entries.without_sign(@typed))

    // Like the fields beside it, it doesn't keep an entry that it has refused.
    if has_left and @is_refused {
      @typed = ""
      toasts.show("{label}: This isn't valid.", kind: :error)
    }
  }

  <label>
    {label}
    <input
      inputmode="decimal"
      aria-invalid={@is_refused}
      value={edit @typed}
      on.input={read_entry()}
      on.blur={read_entry(has_left: true)}
    />
  </label>
  <form id="price-{@id}" hidden><input name="price" aria-label="Amount" value={edit @price}/></form>
}
