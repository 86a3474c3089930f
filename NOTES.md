# Notes

## Rules that must always hold
1. Every box has the same position and rotation, in whole printer dots, as the old reader gives it.
2. A setting lasts until it's changed.
3. A label is refused if text crosses its edge.
4. A label is refused if text enters the blank margin around a barcode.
5. A label is refused if two fields print on the same spot, or if a barcode can't hold its content or is too small to scan.
6. A label that would print cleanly is never refused. One with a barcode that's too small isn't clean.
7. Every product that won't print cleanly is named. None is skipped.
8. A barcode below the least size never passes, and one at or above it is never refused for its size.
9. A run of `check`, `preview` or `plan` never passes unless it judged at least one product, on at least one field of every template.
10. `plan` puts every product in exactly one list, and each numbered list passes `check` on its template.
11. Shortening never changes a barcode, or a product that fits some template as given.
12. `plan` never changes a file that was already there.
13. Every cell that `plan` writes is exactly what it would be without `--omit`, under its own column's name.
14. `refused.csv` is the same with or without `--omit`.
15. In a list that's accepted, every line after the header that isn't blank is one product.
16. `plan` never moves a product past a barcode that can't hold its content without naming it.
17. An option's value is never silently replaced.

## Other rules
- A barcode's margin is 10 narrow bars at each end for Code 128. For EAN-13 it's 11 before and 7 after.
- The margin has to be on the label too. Two barcodes may share a margin, if neither's bars enter it.
- Fields that only touch each other, a margin or the edge are fine.
- Text takes up a rectangle as high as its type size. Each character's width is rounded up to whole dots.
- Spaces at either end of text move it, but can't be clipped or hit anything. Blank text prints nothing and is fine.
- A character that isn't in the font refuses the label. That includes tabs and separate combining accents.
- An empty barcode refuses the label.
- An EAN-13 needs all 13 digits and the right check digit. Twelve aren't completed, since a spreadsheet may have dropped a leading zero.
- Code 128 holds printable ASCII.
- A field that can't be drawn is left out of the preview, and isn't checked for clashes or for its size.
- A barcode that's too small is still drawn, and checked for edges and clashes. Its lines follow all of the label's other faults, in the template's order, with narrow before short. Each gives the least that would pass at the template's dpi.
- A centered field of odd length has its extra dot after the cursor.
- A list with no products, or a template with no fields, stops `check`, `preview` and `plan` before they print anything. A field whose text is blank counts as a field.
- A template's byte order mark is named before any other mistake in it. UTF-16's and UTF-32's marks count too.
- Column names match exactly, and cells aren't trimmed. A placeholder with no column, two columns with the same name, a stray quote, or a row with too few or too many cells, stops the run before it prints anything.
- A CR with no LF after it is a line break in a cell, even outside quotes. A row with a line break is named for that, unless an earlier row has a mistake, or its own first line has a stray quote or one that's never closed.
- A square or wide label's preview is about 60 columns wide, and is stretched up to twice as far either way to fit small or turned text. Text that still doesn't fit ends in `…`. A field that's too thin for a row or a column gets an extra one, so small print isn't to scale.
- A tall label's preview is about 30 rows high, and is stretched as far as a square label of its width can be. So text that isn't cut on the square label isn't cut on a taller one, however it's turned. If it has a clash, it starts at the square label's scale.
- A preview of clipped text shows the characters whose middles are on the label.
- `plan` gives each product to the first template on which it's clean as given. Only one that fits none is shortened, a row of WORDS at a time, until a template takes it. Changed cells are then put back, left to right, wherever it stays clean on that template. If nothing fits, it's refused as given.
- A product's `BAD BARCODE` blocks come at its place in the report, in the templates' order, before its `SHORTENED` line. Each gives its barcodes in the template's order. A refused product has none.
- A row of WORDS replaces `long` where it has a space or the cell's end on both sides, as the cell was before that row. Two matches may share the space between them.
- A row of WORDS stops `plan` if its column is missing or is in a barcode, or if `short` is empty or has more characters than `long`. Characters are Unicode code points. An empty column name picks no column, as in a template.
- `--omit` leaves a column out of every numbered list's header and rows, and the others keep their order. Naming a column twice is the same as naming it once.
- A name for `--omit` that's empty, that the product list lacks, or that's the first column's, stops `plan` with 2, even without `--out`.
- Omitting a column stops `plan` with 2 if a template that's given a product prints it, with or without `--out`. The message names the column and the template.
- `plan` looks at the list, the templates, WORDS, the names for `--omit` as given, whether a list needs one of those columns, and FOLDER, in that order. It names the first that's wrong.
- FOLDER mustn't exist, even as an empty folder, a file or a link. The folder above it has to, or `plan` exits with 4.
- FOLDER appears with all of its lists or not at all, before the report is printed. If it can't be written, there's no report.
- A list's rows end in LF. Its cells are quoted only where CSV needs it, and one that a spreadsheet would take for a formula is left as it is.
