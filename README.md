# Comparable or different?

This is a web page where you're the analyst for a small Mexican price survey. Collectors price the
same goods every month. When a shop drops a product, they pick a substitute, and that makes a *case*.
Your verdict on it decides how much of the price change counts as inflation.

The page opens with a built-in survey of 21 items, six months and 18 cases, whose very same prices can
give anything from −2.41% to +14.33%. Its brands, prices, weights and reviewer are made up, and this
is a small model and not INEGI's method. You can also load your own prices, which the page calls
*fieldwork*. Your work is kept in the browser, and there's no server.

## Publish a month

1. Run `stet run --watch` in this folder, and open http://127.0.0.1:8080. It needs Node 22.15 or later.
2. Save these lines as prices.csv. The bag of rice shrinks at the same price, and the beans rise 5%.

   ```csv
   year,month,item,group,weight,product,size,unit,price
   2026,11,Rice,Grains,1,Perla,1000,grams,30.00
   2026,11,Beans,Grains,1,El Comal,900,grams,40.00
   2026,12,Rice,,,Perla,800,grams,30.00
   2026,12,Beans,,,El Comal,900,grams,42.00
   ```

3. Press **Load fieldwork**, and choose that file. If you've already given a verdict, the page asks
   before it throws that away. The index is 102.50, from the beans alone.
4. Rice is the one case. Comparable would count 0.00%, Quantity change +25.00% and Too different +5.00%.
5. Press **Quantity change**. The index becomes 115.00.
6. Press **Publish December 2026**, and then **Publish**. The bulletin says "Prices moved +15.00%, to 115.00".

Next month, add the new rows to the file and load it again. **Example file** downloads the built-in
fieldwork in the same form.

The page has four screens:

- **Cases** shows the old and new products. You rule with a click, or with the keys 1, 2 and 3. In the
  built-in survey, a reviewer gives a second opinion once the month is published.
- **Price links** lists every item's link for a month, and downloads them all as CSV.
- **Report** sets your inflation beside what other verdicts would have given.
- **Try your own** is a calculator, which works out the three verdicts for sizes and prices that you type.

## The rules

### The index

The items share 100 points in the base month, which is December 2025 in the built-in survey. Each
month, an item's points are multiplied by its *price link*, and the index is their sum. A link's
*contribution* is the change in its item's points.

| Basis | The link |
|-|-|
| Observed, or Comparable | It's the new price over the old one. |
| Quantity change | It's the new unit price over the old one. |
| Too different | It's the estimate from similar goods. |
| Out of stock, or Needs a verdict | It's exactly 1. |

- Weights are scaled to share the 100 points, rounded down to a billionth, and the first item takes the
  remainder.
- Links are rounded up to a millionth, so that no rise rounds away, and the index is worked out from those.

### Cases and verdicts

- An item is a case if its product, features, size or unit differs from the month before. Any other
  item that has a price has the basis Observed.
- A quantity change can't be ruled between different units, such as grams and pieces. It can be if the
  size and the unit are both unchanged, and its working then says that it's the same as Comparable.
- A month can be published once every case has a verdict, so one with no cases can be published at once.
- A verdict can be changed or withdrawn until its month is published. After that, the only way back is
  Start over, which throws the whole survey away and returns to the built-in one.

### Estimates

- A change is observed only if the very same product was priced in both months. So a replacement never
  feeds an estimate, even if it's ruled comparable.
- A month's estimate is the plain average of its observed changes in the item's group. If the group has
  none, it's the average of all those in the basket.
- If no change at all was observed in a month, Too different can't be chosen. That happens when every
  item is a case, out of stock or just back.

### Out of stock

- A blank price after the base month means that the item is out of stock. Its last price is carried
  forward, for any number of months. It isn't a case, and doesn't hold up publishing.
- Price links and the download show the carried price, and the index panel counts such items.
- When the item has a price again, its link runs from the carried price. If it comes back as a
  replacement, that's its case's old price.
- No link to or from a carried price feeds an estimate, since nobody saw that price. An item that's
  just back as the same product still has the basis Observed, and counts in the index in full. It feeds
  estimates again from the next month on.
- Too different covers the whole *gap*, from the item's first blank to its return. Those months'
  estimates are multiplied in order, rounding up to a millionth at each step, and that's the link in
  the month of the return. A blank month with no estimate counts as no change, but the month of the
  return must have one. The case lists each month with its estimate.
- Fieldwork that was loaded before Too different covered gaps keeps the old rule for good, through every
  update, so that its published figures stand. There, Too different counts only the month of the
  return, and a case that this affects says so. To get the new rule, start over and load the file again.

### A file of fieldwork

The file is CSV in UTF-8, and is taken whole or not at all. If it's refused, the page lists up to ten
problems, each with its line, or else its item or month.

| Column | What it holds |
|-|-|
| year, month | The month is 1 to 12. The earliest month is the base, and none may be skipped. |
| item | This is the item's name, which can't be blank. Each item has exactly one row for each month. |
| group, weight | Base rows give them, and later rows repeat them or leave them blank. A group has any name. A weight is 0.0001 to 10,000, with up to four decimals. |
| product | This is the product's name, which can't be blank. |
| size, unit, price | They're written as the calculator takes them in English. The units are grams, milliliters, sheets and pieces. |
| features, note | These two columns are optional, and a case shows them. |

- Columns and rows come in any order. Items keep the order of the first file's base rows.
- Blank rows and spaces around values are ignored, so a price that's only spaces is blank.
- A column's name can be in capitals. In values, capitals count, so "Perla" after "PERLA" is a case. How
  an accent or a line break is encoded doesn't count.
- Other columns are ignored. When a file loads, a notice names each of them that holds a value, by its
  number and the start of any heading. It names ten at most, and counts the rest. It stays until it's
  dismissed, or its tab is reloaded or loads another file.
- A row with more or fewer cells than the header is refused, so a blank cell needs its comma. A cut
  within the last cell can't be detected, and nor can a stray comma that makes up for a missing one.
- A row with a blank price must repeat the product, features, size and unit of the month before, though
  it may have its own note. No base price can be blank, and every month needs at least one price.
- A file can have 2 MB (2,097,152 bytes), 300 items, and 1 to 24 months after the base. A value can be
  of any length.
- A file is refused if some verdicts could take the index above 5,000. That limit is on the top of the
  chart's shaded range, where every case has a verdict, so an open month's figure can be above it while
  cases are waiting.
- The first file replaces the built-in survey, after Start over's question if that has any verdicts.
  With your own fieldwork, months show their year and there's no reviewer.

### Updates

- Any later file is an update. It may correct unpublished months and add more. If every month was
  published, the first new one opens.
- It must repeat the base and every published month with the same values. It can't drop a month, or add
  or drop an item.
- A row's values include its features and its note, and a blank price is a value of its own. Numbers are
  compared as numbers, so "$42.4" is the same as 42.40.
- If an update changes a value that must stay, the refusal gives the whole value, to be copied back.
  Copying can alter a no-break space, a null or a line break's encoding, so an update that differs only
  in those is taken, and the loaded text is kept.
- An update keeps an open month's verdict if its row has the same values and the verdict can still be
  chosen. Otherwise the verdict is withdrawn, and a notice names the item.

### What's shown and downloaded

- The download has the links in full. The screen rounds them further, so a total can seem to be off in
  its last digits.
- A change is written with two decimals, or four if two would show zero. One that's too small even for
  those is written as 0.0001.
- A unit price is for one piece, or for 100 of another unit. If two that differ would then read the
  same, both are for ten times as much, or more if need be.
- The chart keeps an open month's dot while cases are waiting, since it matches the figure above it.
  That dot can be outside the shaded range.
- The screens show the first 150 characters of an item's or a group's name, and the download has it all.
  A product, its features, a note and a value that must stay are shown in full, in a box that scrolls
  if it's over 2,000 bytes.
- The example file starts with a byte order mark, so that Excel shows its accents. The download of links
  does too, if any name in it needs one.
- In the calculator, a price may have one "$" before it, with or without spaces. A "$" anywhere else, or
  in a size, is refused. A refused price is cleared when its field is left, and one message under the
  field says what a price must be, until it has one or you leave that screen.

### Saving, and other tabs

- Only your verdicts, how many months are published and your own fieldwork are saved. Loading gives the
  verdicts again, through the same rules.
- If the browser can't save, work goes on under a warning, and the page tries again every second. Until
  that works, a reload undoes the work, even a published month. Publishing goes ahead, and its question
  says so. Unsaved work is the one limit on "earlier months stay untouched".
- The saved survey wins. When another tab saves, a tab with unsaved work drops it, even published months,
  and shows the saved survey. A notice says so until it's dismissed. Storage that's only been emptied
  drops nothing.
- A bulletin closes if another tab's save takes its month away.
- A verdict is refused if another tab has changed the fieldwork and this one hadn't yet shown that. So is
  a first file, if another tab loaded one while the question was up.
- A survey that an earlier release saved is carried on. The first releases kept their save in another
  place, and that one is left as it was, so it's what a rollback to them would show.
- A release from before Load fieldwork saves the built-in survey over yours. One from before Out of stock
  can't read a save that has a blank price. One from before Too different covered gaps shows any survey
  by the old rule, and if it saves, that rule stays.

## Known limits

- The limit of 5,000 takes no account of the verdicts that you've published, so it can refuse an update
  to a survey that's at 100.00.
- "fruit" is another group than "Fruit", so neither is a similar good to the other.
- A yes to Start over also discards what another tab saved while the question was up.
- Rounding up can show after a placeholder price of $0.01. If half of the basket goes from $15,000 to
  $0.01 and back, the index ends at 125.00.
- The calculator reads numbers in the browser's language. In German or in Spain's Spanish, it refuses
  "$1,300.00", which is how the page writes it.
- An update doesn't say that it moved an estimate, or that it undid a correction.
- A mistake in the base month, or a month that was added by mistake, needs Start over.
- A refused price's message ends on a visit to another screen, though the field still has no price.
- A browser has no lock on its storage, so of two tabs that save within a few milliseconds, one may lose
  its change.
- Stet's pages are experimental, and this one has only been tried in Chromium.

## What's proved

The proofs take Stet's libraries on trust, and suppose that memory and time don't run out.

**The index.** These hold for any basket and any order of verdicts, unless absurd prices overflow it.
The prices of an accepted file never do.

- A smaller package at the same or a higher price raises the index when it's ruled a quantity change.
- An estimate is the average that the rules describe, and lies between the lowest and the highest of its
  changes. It never uses a change to a substitute, or to or from a carried price.
- A survey starts from its basket's quotes and weights, and never changes that basket. The built-in
  basket has each item in site/src/basket, just as it's written there.
- Each item has exactly one link a month. It's the one that its basis calls for, and it starts from the
  quote and the points that the month before ended with.
- No month is left out. Publishing opens the next whenever there's fieldwork for it, with all of its cases
  waiting.
- Ruling and publishing never change or reopen a published month. A month can be published exactly when
  it's open and every case has a verdict.
- Before they're rounded for the screen, the contributions add up to exactly the month's move.
- A verdict changes one link. It's accepted for any case of the open month whose change can be worked
  out, and one that's refused changes nothing.

**Your own fieldwork.** These hold once a file has been read into a row for each item and month.

- Each month compares an item's row with its row for the month before, with its last price in place of a
  blank one. It's a case exactly when the product, features, size or unit differs, so a package that
  shrinks can always be ruled a quantity change.
- An item that's out of stock moves the index by nothing, and isn't a case. Its row repeats the product,
  features, size and unit of the month before, and no base price is blank.
- Each change in an estimate is between two prices that the file gives, for the same product.
- Too different's link is exactly the estimates of its whole gap, multiplied and rounded, however steep
  they are. Under the old rule it's the one month's estimate, and no update changes a survey's rule.
- The weights share exactly 100 points, and each but the first is its share, rounded down.
- No verdicts take the index above 5,000, in any month whose cases all have a verdict.
- If fieldwork is refused, the work is just as it was.
- No update changes a published month, its rows or the base, or drops a month.
- An update keeps an open month's verdict exactly when its row is the same and the verdict can still be
  chosen, and it adds no verdict to that month.

**The figures.** These are about how site/src/words.stet writes the number that it's given.

- A change, a contribution, an index or a price is rounded once, to its last digit, except that a change
  too small for four decimals is written as 0.0001.
- A change in a tag or a unit price is written from the prices and sizes, and not from the rounded link.
  An estimate is written from its link.
- A rise has a plus sign and a digit that isn't zero, and a fall has a minus sign and such a digit. So a
  smaller package's quantity change and its contribution are never written as zero or as a fall.
- Two unit prices in the same unit are for the same amount, and read the same only if they are the same.

**What any handler may do.** These cover handlers that are added later, and rest on Stet's experimental
model of a page.

- Only `saving.save` and `saving.start_over` write to the browser's storage, or to the slot that holds
  unsaved work. A handler in saving.stet could still drop unsaved work, or bring back some that was
  dropped, by the flag `is_ahead`.
- Starting over needs a yes to "Throw it away", and so does a first file that replaces any verdicts.
- Publishing needs a yes to "Publish".
- The steps of ruling, publishing and updating keep every published month, and a month is published only
  if it's still as the handler saw it.

**Overflows and panics.** There are none in the following.

- Any rows can be checked against the limits, however wild their prices. With those that pass, a survey
  can be started, ruled on, published, updated and turned into a save, and its totals can be worked out
  and written. So can the built-in one, which the build puts through the same check. Any save can be
  loaded or refused.
- The chart's range and the index by the tags alone can be worked out. These try other verdicts, and
  that each of those is allowed is checked on every call.
- The calculator's three changes, their working and its unit prices can be worked out for every entry
  that it accepts.

## What's only tested

- **Reading a file** is only tested: which cell is the price, whether it's blank, which item and month a
  line is for, and that a first file gets the new rule for gaps. So are the words of each refusal, the
  notices, the refusal of a month of blanks, and that every file or update which keeps the rules is
  accepted. Generated files try missing cells, ignored columns and numbers in odd spellings, and check
  that a refusal's values put an update right. test/copied_values.py copies those values through
  Chromium's clipboard.
- **That the rules are the ones described here** is tested against two plain models. In site/src,
  model.tests compares every link on generated verdicts, and own_model.tests does so on generated files
  and updates. readme.tests follows the example above.
- **What the page shows** is only tested, including its tables, chart, drawings and download, the amount
  that a unit price names, and that each view passes the right number. Every case is drawn with each
  verdict that it can have. Each built-in month's Publish question, bulletin and estimates are compared
  with the plain model, and the download's statuses are read before and after each month. Tests also
  check that no set of verdicts leaves the chart's shaded range, and that a long queue and a long bulletin
  stay usable at 1280 by 900 and at 390 by 800.
- **The calculator** is tested on what's typed, including any price as the page writes it, and at each
  corner of its range.
- **Saving** is only tested: that `saving.save` takes its step on the newest work and writes just the
  result, and that a reload brings a survey back unchanged. Tests pin earlier releases' saves with their
  figures, and their rule for gaps. Others try full storage, damaged saves and two tabs at work together.
  test/killed_browser.py checks that work outlasts a killed browser, and test/careless_handlers.py that a
  handler which throws the survey away doesn't compile.
- **Speed** is timed in Chromium on a computer, and on no real phone. test/largest_files.py allows five
  seconds to load the largest file, and one to show a verdict. test/long_texts.py allows five to show or
  refuse text that's slow to lay out, in each column and on each screen.

## The code

The page is written in Stet, and these commands work on it.

    stet test       # runs the tests, some of them in Chromium; --scripts adds test/
    stet prove      # proves the claims
    stet release    # writes the site to site/dist

| In site/src | What it has |
|-|-|
| rules/ | It has the proved arithmetic, and headroom.stet there shows that nothing overflows. |
| basket/ | It has the built-in fieldwork. A change there would change people's published months, so it should come with a new storage key. |
| fieldwork/ | It reads a file. Start at reading.stet, which has the order of the checks. |
| work.stet, logbook.stet | These have the steps that change a survey, and the form in which it's saved. |
| lemmas/ | It has the proofs that tie a survey to its file's rows, and the one about its totals. |
| saving.stet, desk.stet | These have the page's state: what's in storage, and what's on the screen. |
| app.stet, views/ | These draw the page. The claims about handlers are at the top of app.stet. |

The page uses Stet's look, data_table, icons, dialog, toasts, tabs, shortcuts and uploads' file button.
It leaves out these parts:

- It doesn't need uploads' queue and list, since a file is read in the browser and never sent.
- It doesn't use extra/undo, since an open verdict can be changed directly, and a published one must not be.
- It doesn't use extra/panes, since the case and the index have no use for resizing, and stack on a phone.
- It has no tooltips, since each figure's working is printed beside it, where a phone can show it too.
- The notice of ignored columns isn't a toast, since the next file can't take a toast away.
- The old and new products aren't a data_table, since they're two cards with drawings and not rows to sort.
