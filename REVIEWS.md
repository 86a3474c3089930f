# Reviews

## 2027-01-06, at 9d90ad6
**No bug was found.**

### What was tried, on the built program
- About 8,600 generated runs of 20 products, against a separate model written from FORMAT.md and
  NOTES.md, with only the font's widths shared. They mixed every template command, unit and rotation,
  with WORDS and `--omit`. Every verdict, line number and saved cell matched, and every numbered list
  passed `check`. On those templates, and on damaged and cut copies, the readers agreed and no preview crashed.
- Product lists with a byte order mark, lone CRs, control characters, stray quotes, nameless or repeated
  columns, a repeated header, and just one column left after `--omit`. Input through a pipe.
- Slips in typing `--omit`, such as `--omit cost supplier`, `--omit Cost` and `--out --omit cost`. Each
  stopped with 2, and made nothing.
- FOLDER as a link, through a link and with a 250-byte name, four runs saving at once, a run killed
  while it saved, and a write that failed. FOLDER was whole or absent, and no other file was changed.
- A million products (2 s, or 19 s with 1,000 rows in WORDS), 16,000 columns, a 6 MB cell, and a preview
  of 10,000 fields.

### For the owner to decide
Each was seen, and is allowed by the rules as they stand. The worst is first.
1. **Two stray quotes can hide a product, and send a cost to the shop.** One stops the run, but two in a
   column that isn't printed, such as these ditto marks, are valid CSV for one cell of several lines:

       sku,name,note,cost
       A,Tea,",0.40
       B,Extra Mature West Country Cheddar Cheese,",2.10

   On `L203,580,400 M30,20 T"{name}"`, `check` passes "1 product", though B's name is too long. With
   `--omit cost`, `plan` exits with 0, and 1.csv has `0.40` inside A's note. A spreadsheet wouldn't save
   this, but a hand edit could. Should a cell with a line break stop the run, or get a warning?
2. **`refused.csv` has the omitted columns, and is in the folder with the shop's lists.** Sending the
   whole folder sends the refused products' costs. Should it go elsewhere?
3. **`--omit` takes out only the columns that are named.** With both `cost` and `cost ` (a space after
   it) or `Cost`, `--omit cost` leaves the other in. A column with no name can't be omitted at all.
   Should the report say which columns the lists have?
4. **A missing price passes.** With samples/shelf.lbl, a product whose name and price are empty is clean,
   and its price prints as `£`. A list that's cut in its last cell, so that `12.49` is `1`, passes too.
   Should an empty cell that's printed refuse the label?
5. **A second `--only` or `--shorten` replaces the first without a word,** though `--omit` adds up. On the
   samples, `preview … shelf.lbl --only 100377 --only 100245` exits with 0, and 100377, which is refused,
   isn't judged. `--out` is the same. Should giving one twice stop the run?
6. **WORDS can blank a cell, or rename a product.** An empty `short` stops the run, but a single space
   doesn't, and can leave the name blank. A row can also change the first column, which a product goes
   by, unless a barcode uses it. Both are reported as `SHORTENED`. Should they stop the run?
7. **A field after U+2028 in a comment is never checked,** as README.md says, though some editors show it
   on its own line. One that was far off the label passed. Should that stop the run, as a lone CR does?
8. **The lists lose the product list's byte order mark.** A spreadsheet that needs one may show `Crème`
   as `CrÃ¨me` (not tried in one). Should they keep it?
9. **Some labels that a printer might manage are refused,** as README.md says: `Łódź` isn't in the font,
   and on a 40 mm label a Code 128 of 13 digits crosses the edge where one of 14 fits.

NOTES.md's open question, on omitting a column that's printed, is still open. The program does as it says.
