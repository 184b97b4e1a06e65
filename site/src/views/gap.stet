// The months that Too different covers, for an item that's back from being out of stock.
import ../desk
import ../rules/estimate
import ../rules/factor { unchanged }
import ../rules/pair { Pair }
import ../words

// `pair` is a case of the month on the desk.
pub view Gap(pair: Pair) {
  if not pair.was_out_of_stock { return }

  at = desk.month_at
  latest = estimate.for_group(desk.month.pairs, pair.group) else return

  <div class="gap">
    if pair.gap.is_empty() {
      <p>
        "This survey began under an earlier rule, so Too different leaves out the months that this "
        "item was out of stock. To count them, start over and load your file again."
      </p>
    } else {
      <p>
        "This item was out of stock, so Too different multiplies the estimates of these months."
      </p>
      <ol>
        for later, estimated in pair.gap + [some(latest)] key later {
          <li>
            "{desk.catalog.month_name(at - pair.gap.size + later)} "
            <b>{words.inflation(unchanged, estimated else unchanged)}</b>
            if estimated is none { " (nothing observed)" }
          </li>
        }
      </ol>
    }
  </div>
}
