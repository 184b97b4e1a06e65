# Comparable or different?

A web page where you're the analyst for a small Mexican price survey. Each month a few shops drop a
product, and the collector picks a substitute. Your verdict on it decides how much of the price
change counts as inflation. Over six months and 18 cases, the very same prices can give anything
from −2.41% to +14.33%.

- **Cases** shows the old and new products. Rule each case comparable, a quantity change or too
  different, with a click or the keys 1, 2 and 3, and watch the index move. Then publish the month,
  and a reviewer gives a second opinion.
- **Price links** lists every item's link for a month, and downloads them all as CSV.
- **Report** sets your inflation beside what other verdicts would have given.
- **Try your own** works out the three verdicts for sizes and prices that you type in.
- **Load fieldwork** puts your own prices in place of the built-in ones, month after month.
  **Example file** downloads the built-in fieldwork in the form that it takes.

Your work is kept in the browser, and there's no server. The brands, prices, weights and the
reviewer are made up, and this is a small model and not INEGI's method.

It's written in Stet, whose pages are experimental. It has only been tried in Chromium.

    stet run --watch    # serves it at http://127.0.0.1:8080, and needs Node 22.15 or later
    stet test           # runs the tests, some of them in Chromium; --scripts adds test/
    stet prove          # proves the claims
    stet release        # writes the site to site/dist

## How the index works

The items share 100 points in the base month. The built-in survey has 21, from December 2025. Each
month, an item's points are multiplied by its price link, and the index is their sum. A link's
contribution is the change in its item's points.

| Basis | The link |
|-|-|
| Observed, or ruled comparable | The new price over the old one |
| Ruled a quantity change | The new unit price over the old one |
| Ruled too different | The month's estimate, which is the plain average of its observed changes in the item's group, times those of any months that the item has just been out of stock |
| Out of stock | Exactly 1 |

The brief left these open, so they were decided here:

- A change is observed if the very same product was priced in both months. A replacement never feeds
  an estimate, even if it's ruled comparable, and nor does a link to or from a carried price.
- If nothing in a group was observed, the estimate is from all that was observed in the basket.
  If nothing at all was, Too different can't be chosen.
- A case with no verdict has a link of no change, and its month can't be published. A month with
  no cases can be published at once.
- The chart keeps an open month's dot while cases are waiting, since it matches the figure above it.
- A quantity change can't be ruled between different units, such as grams and pieces. Where the
  size and the unit are both unchanged it can be, and its working says that it's the same as
  Comparable.
- A verdict can be changed or withdrawn until its month is published. After that, the only way back
  is Start over, which throws the whole survey away.
- Links are rounded up to a millionth, so that no rise rounds away, and the index is worked out from
  those. The download has them in full. The screen rounds further, so a total can seem to be off in
  its last digits.
- A change is written with two decimals, or four if two would show zero. One that's too small even
  for those is written as 0.0001.
- A unit price is for one piece, or for 100 of another unit. If two that differ would then read the
  same, both are for ten times as much, or more if need be.
- In the calculator, a price may have one "$" before it, with or without spaces. A "$" anywhere
  else, or in a size, is refused. A refused price is cleared when its field is left, and one message
  under the field says what a price must be, until it has one.
- If the browser can't save, work goes on under a warning, and the page tries again every second.
  Until that works, a reload undoes it, even a published month. Publishing goes ahead, and its
  question says so. Unsaved work is the one limit on "earlier months stay untouched".
- The saved survey wins. When another tab saves, a tab with unsaved work drops it, even published
  months, and shows the saved survey. A notice says so until it's dismissed. Storage that's only
  been emptied drops nothing.
- A bulletin closes if another tab's save takes its month away.

## Your own fieldwork

The file is CSV in UTF-8, and is taken whole or not at all. If it's refused, the page lists up to
ten problems, each with its line, or else its item or month.

| Column | What it holds |
|-|-|
| year, month | The month is 1 to 12. The earliest is the base, at 100, and none may be skipped |
| item | Its name. Each item has exactly one row for each month |
| group, weight | Base rows give them, and later rows repeat them or leave them blank. A group has any name. A weight is 0.0001 to 10,000, with up to four decimals |
| product | Its name |
| size, unit, price | As the calculator takes them in English. The units are grams, milliliters, sheets and pieces. A blank price means out of stock |
| features, note | These two columns are optional, and a case shows them |

- Columns and rows come in any order. Other columns, blank rows and spaces around values are ignored.
- When a file loads, a notice names each ignored column that holds a value, by its number and the start
  of any heading. It names ten at most, and counts the rest. It stays until it's dismissed or its tab
  loads another file. It isn't saved, so a reload ends it too.
- A row with more or fewer cells than the header is refused, so a blank cell needs its comma. A cut
  within the last cell can't be detected, and nor can a stray comma that makes up for a missing one.
- Items keep the order of the first file's base rows. Weights are scaled to share 100 points, rounded
  down to a billionth, and the first item takes the remainder.
- A row whose product, features, size or unit differs from the month before is a case. Any other is
  observed, if it has a price.
- The limits are 2 MB, 300 items, and 1 to 24 months after the base. A file is also refused if some
  verdicts could take the index above 5,000.
- A value can be of any length. The screens show the first 150 characters of an item's or a group's
  name, and the download has it all. A product, its features, a note and a value that must stay are
  shown in full, in a box that scrolls if it's over 2,000 bytes.
- The first file replaces the built-in survey, after Start over's question if that has any verdicts.
  Start over returns to the built-in survey. With your own, months show their year and there's no
  reviewer.
- The fieldwork is saved with the verdicts, under the same rules.
- A later file is an update. It has to repeat the base and every published month with the same
  values, and drop no month. It may correct unpublished months and add more. If every month was
  published, the first new one opens.
- If an update changes a value in the base or a published month, the refusal gives the whole value that
  must stay, to be copied back. Copying can alter a no-break space, a null or a line break's encoding,
  so an update that differs only in those is taken, and the loaded text is kept.
- An update keeps an open month's verdict if its row has the same values and the verdict can still be
  chosen. Otherwise the verdict is withdrawn, and a notice names the item.

The ticket left these open, so they were decided here:

- 2 MB is 2,097,152 bytes.
- The limit of 5,000 is on the top of the chart's shaded range, where every case has a verdict. So
  it takes no account of the verdicts that you've published, and an open month's figure can be above
  it while cases are waiting.
- A row's values include its features and its note, so an update can't reword a published note.
  Numbers are compared as numbers, so "$42.4" is the same value as 42.40.
- A column's name can be in capitals. In values, capitals count, so "Perla" after "PERLA" is a case.
  How an accent or a line break is encoded doesn't.
- An item and a product can't be blank, and an update can't add an item or drop one.
- A verdict is refused if another tab has changed the fieldwork and this one hadn't yet shown that. So
  is a first file, if another tab loaded one while the question was up.
- The example file starts with a byte order mark, so that Excel shows its accents. The download of
  links does too, if any name in it needs one.

### Out of stock

- A blank price after the base month means out of stock. The item's last price is carried forward, for
  any number of months. Its link is exactly 1, it isn't a case, and it doesn't hold up publishing.
- Price links and the download show the carried price, with the basis "Out of stock", and the index
  panel counts such items.
- When the item has a price again, its link runs from the carried price. If it comes back as a
  replacement, that's its case's old price.
- Too different then covers every month from the item's first blank to its return. Their estimates are
  multiplied in order, rounding up to a millionth at each step, and that's the link in the month of
  the return. A blank month in which nothing was observed counts as no change, but the month of the
  return needs something observed. The case lists each of those months with its estimate.
- **Fieldwork that was loaded before that rule keeps the old one for good,** through every update: Too
  different counts only the month of the return. So its published figures stand, and a case that it
  affects says so. To get the new rule, start over and load the file again.
- A row with a blank price must repeat the product, features, size and unit of the month before. A file
  is also refused for a blank price in the base month, or a month in which every price is blank.
- In an update, a blank is a value of its own. It can be filled in, or a price blanked, only until its
  month is published.

The ticket left these open, so they were decided here:

- **A carried price never feeds an estimate,** though the ticket likens it to any other unchanged price.
  Estimates are drawn only from observed changes, and nobody saw this one.
- **Nor does the link of the month that an item comes back in,** since it runs from a carried price and
  may hold several months' change. Its basis is "Observed", as its new price was, and it counts in the
  index in full. From the next month on, the item feeds estimates again.
- So Too different can't be chosen if every item is a case, out of stock or just back. An update that
  brings that about withdraws such a verdict.
- A row with a blank price may have a note of its own. A price that's only spaces is blank.

## What's proved

**The index,** for any basket and any order of verdicts, unless absurd prices overflow it. The prices
of an accepted file never do, as is proved below.

- **A smaller package at the same price is a rise.** When it's ruled a quantity change, its link is
  above 1 and it raises the index. The same goes for a higher price.
- **Estimates come only from observed changes.** An estimate is the average of the month's observed
  changes in the item's group, or in the whole basket if the group has none. It lies between the
  lowest and the highest of them. It never uses a change to a substitute, or to or from a carried
  price, though the link of an item that's just back is labeled "Observed".
- **A survey follows the basket that it was given,** and never changes it. It starts from that
  basket's quotes and weights. The built-in basket has each item of site/src/basket's list, just as
  it's written there.
- **Each item has exactly one link a month.** It's the one that its basis calls for, and it starts
  from the quote and the points that the month before ended with.
- **No month is left out.** Publishing opens the next month whenever every item has a visit for it.
  Each month opens with all of its replacements waiting.
- **Earlier months stay untouched.** Ruling and publishing never change or reopen a published month.
  A month can be published exactly when it's open and every case has a verdict. That a reload brings
  it back unchanged is only tested, and one that the browser couldn't save can be lost.
- **The contributions add up.** Before they're rounded for the screen, the observed prices and the
  verdicts account for exactly the month's move.
- **A verdict changes one link.** In the open month, it's accepted for any replacement whose change
  can be worked out, and one that's refused changes nothing.

**Your own fieldwork,** once a file has been read into a row for each item and month. Two things are
only tested. One is the reading: which cell is the price, whether it's blank, and which item and month
a line is for. The other is that every file or update which keeps the rules is accepted.

- **The survey is the rows.** Each month compares an item's row with its row for the month before,
  and it's a case exactly when the product, features, size or unit differs. A blank price stands for
  the item's last one. So the rules above hold of any accepted file, and a package that shrinks there
  can be ruled a quantity change.
- **An item that's out of stock has one link, which moves the index by nothing,** and it isn't a
  case. Its row repeats the product, features, size and unit of the month before, and no base price is
  blank. That a month of nothing but blanks is refused is only tested.
- **No estimate rests on a carried price.** Each change that it averages is between two prices that
  the file gives, for the same product in that month and the one before.
- **Too different covers every month since the item's last price.** Its link is exactly those months'
  estimates, multiplied and rounded as above, however steep they are. Fieldwork that keeps the old
  rule gets just the one month's estimate, and no update changes which rule a survey has. That a first
  file gets the new rule, and an earlier release's save the old one, is only tested.
- **The weights share exactly 100 points.** Each but the first is its share, rounded down.
- **No verdicts take the index above 5,000,** in any month whose cases all have a verdict.
- **Fieldwork is taken whole or not at all.** If it's refused, the work is just as it was.
- **No update changes a published month,** or its rows, or the base. An update is refused unless it
  repeats those and drops no month. One that does can still be refused, as by the limit of 5,000.
- **An update keeps an open month's verdict** exactly when its row is the same and the verdict can
  still be chosen, and it adds no verdict to that month. The notice of a withdrawn verdict is only
  tested.

**The figures as they're written,** by site/src/words.stet. That a view passes it the right number
is only tested.

- A change, a contribution, an index or a price is the number given, rounded once to its last digit,
  except that a change too small for four decimals is written as 0.0001.
- A change in a tag or a unit price is written from the prices and sizes themselves, and not from the
  rounded link. An estimate is written from its link.
- A rise has a plus sign and a digit that isn't zero, and a fall has a minus sign and such a digit.
  So the quantity change for a smaller package at the same price is never written as 0.00% or as a
  fall, and nor is its contribution.
- Two unit prices in the same unit are for the same amount, and read the same only if they are the
  same. The words that name the amount are only tested.

**What any handler may do,** including one that's added later. These rest on Stet's experimental
model of a page.

- Only `saving.save` and `saving.start_over` write to the browser's storage. Unsaved work is held by the
  slot that failed to save it, so only they can put a survey there too. A handler in saving.stet could
  still drop unsaved work, or bring back some that was dropped, by the flag `is_ahead`.
- Starting over needs a yes to "Throw it away", and so does a first file that replaces any verdicts.
  That yes can also throw away what another tab saved while the question was up.
- Publishing needs a yes to "Publish". That the question names the right figure is only tested.
- Ruling, publishing and updating keep every published month, and a month is published only if it's
  still as the handler saw it. That `saving.save` takes these steps on the newest work, and writes just
  their result, is only tested.

**Nothing overflows or panics** in the following. The views that draw the results are only tested.

- Checking any rows against the limits, however wild their prices. For those that pass: starting the
  survey, giving any verdict, publishing, updating, turning the work into a save, loading any save,
  and working out and writing each month's totals. The built-in fieldwork goes through the same
  check, and the build finds that it passes. The proofs are in site/src/rules/headroom.stet.
- The arithmetic of the chart's range and of the index by the tags alone. These try other verdicts,
  and that each of those is allowed is checked on every call.
- The calculator's three changes, their working and its unit prices, for every entry that it accepts.

## What's only tested

- What the page shows, including its tables, chart, drawings and download. Every case is drawn with
  each verdict that it can have, and the calculator at each corner of its range.
- That a long queue follows the case on the desk, and that a long bulletin's headline and button are
  in sight, in Chromium at 1280 by 900 and at 390 by 800.
- That each month's Publish question, bulletin and estimates have that month's own figures, as the
  plain model gives them. Estimates are read in the cases and the calculator, both while their month
  is open and once all six are published.
- That the download says which months are published, before and after each of the six.
- How the calculator reads what's typed, including any price just as the page writes it.
- How a file is read, and the words of each refusal. Its sizes and prices are compared with the
  calculator's, on odd and on generated spellings. Generated files check that a row which lacks any of
  its cells is refused, and that the notice names just the ignored columns that hold a value.
- That the values in a refusal put an update right, on generated changes, and through Chromium's own
  clipboard by test/copied_values.py.
- That the rules are the ones described here. Every link is compared with a plain model,
  site/src/model.tests, on generated verdicts. site/src/own_model.tests does the same for generated
  files and updates, and for which of them are refused.
- That a file of 2 MB, 300 items and 24 months loads within five seconds, and shows a verdict within
  one, by test/largest_files.py. That's on a computer, and no real phone has been timed.
- That text which is slow to lay out, such as a run of accents, is shown or refused within five seconds,
  in each column and on each screen, by test/long_texts.py.
- That handlers which throw the survey away are refused, by test/careless_handlers.py.
- That a survey loads just as it was saved. Only the verdicts and your own fieldwork are saved, and
  loading gives the verdicts again through the proved rules. So to change the built-in fieldwork
  would change people's published months. A test pins the first release's saves to the last digit,
  and such a change should come with a new storage key. Others pin saves of loaded fieldwork from
  before blank prices, and from before Too different covered them, with their figures.
- That work outlasts a killed browser, by test/killed_browser.py, and that a survey which an earlier
  release saved is carried on. That save is left as it was, so it's what a rollback would show.
  A release from before Load fieldwork knows nothing of yours, and saves the built-in survey over it.
  One from before Out of stock can't read a save that has a blank price. One from before Too different
  covered blank months shows any survey by the old rule, and if it saves, that rule stays.
- Full storage, damaged saves, and two tabs at work together. site/src/two_tabs.tests pairs their
  moves, and expects both to show the survey that was saved first, with a notice just where work was
  dropped. A browser has no lock on its storage, so of two tabs that save within a few milliseconds,
  one may lose its change.
- That no set of verdicts leaves the chart's shaded range. An open month's dot can be outside it
  while cases are waiting.

## The code

In site/src, rules/ has the proved arithmetic, basket/ the built-in fieldwork, fieldwork/ the reading
of a file, logbook.stet what's saved, desk.stet the state, and views/ what's drawn. The claims about
handlers are at the top of app.stet.

It uses Stet's look, data_table, icons, dialog, toasts, tabs, shortcuts and uploads' file button.
These parts were left:

- uploads' queue and list, since a file is read in the browser and never sent.
- extra/undo, since any open verdict can be changed directly, and a published one must not be.
- extra/panes, since the case and the index have no use for resizing, and stack on a phone.
- tooltips, since each figure's working is printed beside it, where a phone can show it too.
- toasts for the notice of ignored columns, since the next file can't take a toast away.
- data_table for the old and new products, which are two cards with drawings and not rows to sort.
