# Reviews

## 2027-01-06, at 9d90ad6
**No bug was found.**

### What was tried, on the built program
- About 8,600 generated runs of 20 products, against a separate model written from FORMAT.md and
  NOTES.md, with only the font's widths shared. They mixed every template command, unit and rotation,
  with WORDS and `--omit`. Every verdict, line number and saved cell matched, and every numbered list
  passed `check`. On those templates, and on damaged and cut copies, the readers agreed and no preview crashed.
- Product lists with a byte order mark, lone CRs, control characters, stray quotes, nameless or repeated
  columns, a repeated header, and just one column left after `--omit`. Input through a pipe.
- Slips in typing `--omit`, such as `--omit cost supplier`, `--omit Cost` and `--out --omit cost`. Each
  stopped with 2, and made nothing.
- FOLDER as a link, through a link and with a 250-byte name, four runs saving at once, a run killed
  while it saved, and a write that failed. FOLDER was whole or absent, and no other file was changed.
- A million products (2 s, or 19 s with 1,000 rows in WORDS), 16,000 columns, a 6 MB cell, and a preview
  of 10,000 fields.

### For the owner to decide
Each was seen, and is allowed by the rules as they stand. The worst is first.
1. **Two stray quotes can hide a product, and send a cost to the shop.** One stops the run, but two in a
   column that isn't printed, such as these ditto marks, are valid CSV for one cell of several lines:

       sku,name,note,cost
       A,Tea,",0.40
       B,Extra Mature West Country Cheddar Cheese,",2.10

   On `L203,580,400 M30,20 T"{name}"`, `check` passes "1 product", though B's name is too long. With
   `--omit cost`, `plan` exits with 0, and 1.csv has `0.40` inside A's note. A spreadsheet wouldn't save
   this, but a hand edit could. Should a cell with a line break stop the run, or get a warning?
2. **`refused.csv` has the omitted columns, and is in the folder with the shop's lists.** Sending the
   whole folder sends the refused products' costs. Should it go elsewhere?
3. **`--omit` takes out only the columns that are named.** With both `cost` and `cost ` (a space after
   it) or `Cost`, `--omit cost` leaves the other in. A column with no name can't be omitted at all.
   Should the report say which columns the lists have?
4. **A missing price passes.** With samples/shelf.lbl, a product whose name and price are empty is clean,
   and its price prints as `£`. A list that's cut in its last cell, so that `12.49` is `1`, passes too.
   Should an empty cell that's printed refuse the label?
5. **A second `--only` or `--shorten` replaces the first without a word,** though `--omit` adds up. On the
   samples, `preview … shelf.lbl --only 100377 --only 100245` exits with 0, and 100377, which is refused,
   isn't judged. `--out` is the same. Should giving one twice stop the run?
6. **WORDS can blank a cell, or rename a product.** An empty `short` stops the run, but a single space
   doesn't, and can leave the name blank. A row can also change the first column, which a product goes
   by, unless a barcode uses it. Both are reported as `SHORTENED`. Should they stop the run?
7. **A field after U+2028 in a comment is never checked,** as README.md says, though some editors show it
   on its own line. One that was far off the label passed. Should that stop the run, as a lone CR does?
8. **The lists lose the product list's byte order mark.** A spreadsheet that needs one may show `Crème`
   as `CrÃ¨me` (not tried in one). Should they keep it?
9. **Some labels that a printer might manage are refused,** as README.md says: `Łódź` isn't in the font,
   and on a 40 mm label a Code 128 of 13 digits crosses the edge where one of 14 fits.

NOTES.md's open question, on omitting a column that's printed, is still open. The program does as it says.

## 2027-01-06, again, at 5bee9bc
**Two small bugs were found.** Neither changes a verdict, an exit code or a list.

### Bugs
1. **A tall label's preview is too narrow, and cuts text that should fit.** Save
   `L203,250,2800 M30,20 S10 T"£{price}"` as strip.lbl, and run
   `preview samples/products.csv strip.lbl --only 100412`.
   - *Right:* `£1249.00` is shown whole. NOTES.md says that a preview is about 60 columns wide, and is
     stretched up to twice as far before any text ends in `…`. It makes no exception for tall labels.
   - *Seen:* the preview is 11 columns wide, and shows `£1249.…`. With `L203,250,250`, which is just as
     wide, it has 50 columns and the whole price. A 100 x 150 mm label (`L203,1000,1500`) gets 40 columns,
     and at `S6` it's stretched to 80 and cuts the price in the same way.
2. **The next run doesn't always remove a killed run's hidden folder.** Start
   `plan samples/products.csv samples/shelf.lbl --out today`, send it SIGINT the moment that `today`
   appears, and run it again.
   - *Right:* `.partial-tree-of-today` is gone. README.md says "The next run with that FOLDER removes it."
   - *Seen:* the second run rightly stops with 2, since `today` exists, but the hidden folder stays. It
     holds only a lock file. A run does remove it once `today` has been moved away.

### What was tried, on the built program
- What previews show, and the reasons for a refusal: 32,000 generated labels against a separate model,
  with only the font's widths shared. Sides ran from 1 mm to 1 m, with every rotation and alignment.
  Every reason, with its count of dots or least size, was right. `!` was on just the crossed sides, and
  `#` on just the labels with a clash. Where nothing clashed, the letters were the right ones, in order.
- Pipes whose writer or reader stalls for 130 s, named pipes, closed or full output, and a product list
  that's replaced during each of 200 runs. 90 runs of `plan` sent SIGINT, SIGTERM or SIGHUP at various
  moments left FOLDER whole or absent.
- Someone's own file, link or folder already named `.partial-tree-of-NAME`. Nothing of theirs was lost.
- Odd paths (`-`, empty, `a/`, `a/../c`, not UTF-8), a strict umask, and the program run through a link
  or without main.foreign. Lists in Latin-1 or UTF-16, or with semicolons, stop with 2.
- Planning `1.csv` and `refused.csv` again, into a folder inside their own, and one template given twice.
- 3,000 templates in one run (0.1 s), and a 1.1 GB file that's no template, given to `compare`.

### For the owner to decide
Each was seen, and is allowed by the rules as they stand. The worst is first. The nine above still stand.
1. **`plan` can hide a wrong barcode by choosing a template that doesn't print it.** With
   `plan samples/products.csv samples/shelf.lbl samples/bin.lbl`, 100590, whose EAN has the wrong check
   digit, goes to bin.lbl, which has no EAN or price. It isn't named, and the run exits with 0. Should a
   product be named when it's moved for a bad barcode?
2. **`T"{{name}}"` passes, and checks no name.** That's how many other tools write a placeholder. Here
   every label reads `{name}}`, as FORMAT.md says, and `check` exits with 0. Should a template with no
   placeholder get a warning?
3. **A template that's cut between commands is taken as whole.** Without its last line, samples/bin.lbl
   passes all six samples, though the whole one refuses BULK-00731. The format has no mark for its end.
   Should the report say how many fields each template has?
4. **An export of empty rows can look like a clean run.** `sku,name` and then two lines of `,` passes as
   "2 products" on a template with only text. Should a row with no name stop the run?
5. **One product can be listed twice, at two prices.** With 100245 at both 2.49 and 2.99, `plan` lists
   both and exits with 0. Should a repeated name whose cells differ get a warning?
6. **A template with a byte order mark stops with "line 1: there's no such command",** though that line
   looks right in an editor, and a product list may have the mark. Should the message name it?
