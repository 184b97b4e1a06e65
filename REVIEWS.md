# Reviews

## 2027-01-09, at 8844476

**No bug was found.** All of this was tried on the built page, in Chromium:

- The ticket's eight cases, with the queue and the bulletin by mouse and by keys at both sizes.
- 80 generated files with blanks, cases, updates, reloads and odd names. Their 688 links and every
  published index matched a model in exact fractions.
- Odd prices, years, quotes, line endings and encodings, a file twice over, and files cut short.
- Files of 2 MB, 300 items and 24 months, one of them published to its end.
- Two tabs, with a question open in one of them. Full storage, and a damaged save.
- Double clicks, double taps and Enter twice. The calculator in English, Spanish and German.

### For the owner to decide

None of these breaks a stated rule, but each could hurt a user. The worst is first, and "the limes
file" is the ticket's.

1. **A row that's cut off before its price is taken as out of stock.** Remove the last ",30.00" from
   the limes file, and load it, even as an update to the whole file. February is published at 104.00
   and not 109.00, and the only sign is "1 item out of stock". The uncut file is refused from then
   on. Should a blank price need its comma?
2. **A price with a comma and no quotes can be misread.** Add ",note" to the limes file's header, and
   make line 5's price `1,300`. It's read as $1 with a note of "300", and December is 53.17. `31,50`
   is read as $31. The check for too many cells misses these, since a row may leave off its note, and
   the note isn't shown outside a case. To refuse short rows would settle this and the first.
3. **The limit of 5,000 can end a survey whose index never moved.** Eggs, of weight 1, alternate each
   month between 1 piece at $3 and 30 pieces at $90. Rice, of weight 19, stays at $30. Publish four
   months as quantity changes, each at 100.00. The update that adds a fifth is refused, and doesn't
   name the item, since the limit counts verdicts that can no longer be given. Should it start from
   the published index?
4. **Inflation is lost if an item comes back from out of stock as Too different.** A and B have one
   group and equal weights, and start at $100. B rises 10% a month for four months. A is blank for
   three, and then replaced at $146.41. It gets one month's estimate, +10%, so the index is 128.21
   where both rose to 146.41. Should the estimate cover the whole gap?
5. **An estimate can skip a similar good whose basis says "Observed".** A and B are Fruit, and C is
   Tech. A is replaced in the month that B comes back at +20%, and C falls 20%. Too different gives
   −20.00%, from the whole basket. Likewise, a group that's spelled "fruit" is apart from "Fruit".
6. **A yes to Start over also throws away work that came after the question.** Open the question on
   the built-in survey. In another tab, load fieldwork and publish a month. The first tab still says
   "January will begin afresh", and a yes removes the fieldwork from both.
7. **Rounding links up can show in the index.** Two items have equal weights, and one goes from
   $15,000 to a placeholder of $0.01 and back. The index ends at 125.00 and not 100.00. More often,
   moves that cancel out are written as +0.0001, as the observed prices are in 5.
8. **Work can be lost in the two ways that README.md names.** When two tabs ruled on different cases
   in the same millisecond, one verdict went with no notice, ten times in ten. With storage full, a
   reload reopened a published month, as its warning said.
9. **In Spain's Spanish or in German, the calculator refuses "$1,300.00",** which is how the page
   writes it, and its message doesn't say why. Mexico's Spanish takes it.

## 2027-01-09, a second review, at abd6701

**No bug was found.** This looked where the first review didn't, on the built page in Chromium:

- The tables' search, filters and sorting, the calculator's groups and the download, with group names
  such as "A;B", "=1+1" and one with a line break.
- Each screen left open while another tab started over and loaded a smaller survey. A tab that was
  frozen, and one that was reached by Back.
- A killed browser after a load, an update and Start over, with small and large files, and a verdict
  given in the moment before the save came back. Storage that's blocked altogether.
- Reloading saves that have years from 0 to 9999, or names such as "\_\_proto\_\_".
- Files padded to 2 MB with blank rows, repeats or items, and one of 16,000 columns. Each was loaded
  or refused within a second.
- The keys, with a dialog open or a modifier held. The queue and the bulletin at six sizes of window,
  down to 320 by 568 and 844 by 390, with long names.
- The built-in survey's lowest and highest verdicts, which give −2.41% and +14.33%, as README.md says.
- 4,000 random clicks, keys, loads and reloads in two tabs. Nothing panicked, and only Start over
  changed the verdicts of a published month.

### For the owner to decide

These are besides the nine above, which still stand. The worst is first.

10. **A misspelled features column hides cases.** A phone and a TV have one group and equal weights.
    The phone goes from 64 GB at $3,000 to 256 GB at $4,500 under the same product name, and the TV
    doesn't move. With a "features" column that's a case, and Too different gives 100.00. With
    "feature" there's no case, and the month is ready to publish at 125.00. Should the page name the
    columns that it ignored?
11. **A reworded note can block every later update.** Add a note column to the limes file, with
    "Collector says the shelf was restocked on Tuesday by the new supplier" on line 5. Publish
    December, and change "Tuesday" to "Thursday". The update is refused, as README.md says, since the
    note must stay “Collector says the shelf was restocked o…”. But the rest of that note is on no
    screen and in no download, so an analyst who has saved over their file must guess it or start
    over. Should loaded fieldwork be downloadable?
12. **An update can change what a verdict counts, with no notice.** Make line 6's product "Verde", and
    rule it too different, which counts +5.00%. Update with 39.00 on line 5. The verdict is kept, as
    README.md says, but now counts +30.00%, and the month is still ready to publish. Should the
    notice name estimates that moved?
13. **An older file undoes a correction, with no question.** Publish the limes file's December, and
    update it with 36.00 on line 8, for 111.50. Load the limes file again, and January is back at
    104.00. The ticket asks for that, but the page says only "Loaded". Should it say what changed?
14. **Some mistakes need Start over even when nothing is published, and the refusal doesn't say so.**
    Load the limes file, and then again with a weight of 3 on line 2: the weight "must stay 2.0000".
    Try the example file and then load the limes file, and seven lines say that it drops a month. A
    month that's added by mistake can't be taken out either.
15. **Two small things in the calculator.** A refused size still gets "Old size: This isn't valid.",
    though only once. A refused price's message goes if you visit another screen and come back, though
    README.md has it stay until there's a price. The panel beside it still says what both must be.
