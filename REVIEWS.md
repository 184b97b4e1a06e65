# Reviews

## 2027-01-09, at 8844476

**No bug was found.** All of this was tried on the built page, in Chromium:

- The ticket's eight cases, with the queue and the bulletin by mouse and by keys at both sizes.
- 80 generated files with blanks, cases, updates, reloads and odd names. Their 688 links and every
  published index matched a model in exact fractions.
- Odd prices, years, quotes, line endings and encodings, a file twice over, and files cut short.
- Files of 2 MB, 300 items and 24 months, one of them published to its end.
- Two tabs, with a question open in one of them. Full storage, and a damaged save.
- Double clicks, double taps and Enter twice. The calculator in English, Spanish and German.

### For the owner to decide

None of these breaks a stated rule, but each could hurt a user. The worst is first, and "the limes
file" is the ticket's.

1. **A row that's cut off before its price is taken as out of stock.** Remove the last ",30.00" from
   the limes file, and load it, even as an update to the whole file. February is published at 104.00
   and not 109.00, and the only sign is "1 item out of stock". The uncut file is refused from then
   on. Should a blank price need its comma?
2. **A price with a comma and no quotes can be misread.** Add ",note" to the limes file's header, and
   make line 5's price `1,300`. It's read as $1 with a note of "300", and December is 53.17. `31,50`
   is read as $31. The check for too many cells misses these, since a row may leave off its note, and
   the note isn't shown outside a case. To refuse short rows would settle this and the first.
3. **The limit of 5,000 can end a survey whose index never moved.** Eggs, of weight 1, alternate each
   month between 1 piece at $3 and 30 pieces at $90. Rice, of weight 19, stays at $30. Publish four
   months as quantity changes, each at 100.00. The update that adds a fifth is refused, and doesn't
   name the item, since the limit counts verdicts that can no longer be given. Should it start from
   the published index?
4. **Inflation is lost if an item comes back from out of stock as Too different.** A and B have one
   group and equal weights, and start at $100. B rises 10% a month for four months. A is blank for
   three, and then replaced at $146.41. It gets one month's estimate, +10%, so the index is 128.21
   where both rose to 146.41. Should the estimate cover the whole gap?
5. **An estimate can skip a similar good whose basis says "Observed".** A and B are Fruit, and C is
   Tech. A is replaced in the month that B comes back at +20%, and C falls 20%. Too different gives
   −20.00%, from the whole basket. Likewise, a group that's spelled "fruit" is apart from "Fruit".
6. **A yes to Start over also throws away work that came after the question.** Open the question on
   the built-in survey. In another tab, load fieldwork and publish a month. The first tab still says
   "January will begin afresh", and a yes removes the fieldwork from both.
7. **Rounding links up can show in the index.** Two items have equal weights, and one goes from
   $15,000 to a placeholder of $0.01 and back. The index ends at 125.00 and not 100.00. More often,
   moves that cancel out are written as +0.0001, as the observed prices are in 5.
8. **Work can be lost in the two ways that README.md names.** When two tabs ruled on different cases
   in the same millisecond, one verdict went with no notice, ten times in ten. With storage full, a
   reload reopened a published month, as its warning said.
9. **In Spain's Spanish or in German, the calculator refuses "$1,300.00",** which is how the page
   writes it, and its message doesn't say why. Mexico's Spanish takes it.
